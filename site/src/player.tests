// What a player does in the courtyard, for the page tests. Columns and rows are counted from 0, so
// each is one less than the page announces.
import test_tabs { BrowserTab, css, open_blank_tab }
import ./picture/camera { Camera }
import ./rules/garden { Garden }
import ./rules/grid { Point }
import ./rules/samples { one_stone, shared }
import ./rules/spelling
import ./rules/stones { Shape }

pub fn canvas() -> Text { css("#courtyard") }

// Every page test opens its tabs here. `saved` is the garden that the browser has from before.
pub fn arrive(
  address: Str = "/",
  saved: Str? = none,
  size: (Int, Int)? = none,
  has_touch: Bool = false,
  reduces_motion: Bool = false,
) -> BrowserTab {
  tab = open_blank_tab()
  tab.set_frame_rate(4)
  if has_touch { tab.add_touch_screen() }
  if reduces_motion { tab.set_reduced_motion(true) }
  if size is some((width, height)) { tab.resize(width, height) }
  if saved is some(garden) { save_from_other_tab(tab, garden) }
  tab.visit(address)
  tab
}

pub fn link_to(garden: Str) -> Text { "/?garden={garden}" }

// Nothing is raked, and the gardener waits at the gate for the button.
pub fn arrive_at_empty() -> BrowserTab {
  tab = arrive()
  tab.type("Steps taken", "0")
  tab.click("Start over")
  tab
}

pub fn arrive_at_finished(garden: Str) -> BrowserTab {
  tab = arrive(address: link_to(garden))
  finish(tab)
  tab
}

// The player has one stone saved, and visits a shared garden, where the gardener waits at the gate.
pub fn follow_link() -> BrowserTab {
  tab = arrive(address: link_to(shared), saved: one_stone)
  tab.type("Steps taken", "0")
  tab
}

pub fn finish(tab: BrowserTab) {
  tab.type("Steps taken", tab.attribute("Steps taken", "max") else "")
}

// How many of the canvas's pixels there are to a unit of the picture's frame.
pub fn scale_of(tab: BrowserTab) -> F64 { tab.bounding_box(canvas()).width / camera.frame_width }

// Where a cell is on the canvas, or something that's this high above it.
pub fn spot_of(tab: BrowserTab, column: Int, row: Int, height: F64 = 0.0) -> Point {
  place = Camera.overhead.project(grid.center_of(grid.cell_at(column, row)), height: height)
  place * scale_of(tab)
}

pub fn point(tab: BrowserTab, column: Int, row: Int, height: F64 = 0.0) {
  place = spot_of(tab, column, row, height: height)
  tab.point_at(canvas(), place.x, place.y)
}

// Presses at the first cell, and lets go at the last.
pub fn stroke(tab: BrowserTab, tool: Str, cells: [(Int, Int)]) {
  tab.click(tool)
  for i, (column, row) in cells {
    point(tab, column, row)
    if i == 0 { tab.pointer_down() }
  }

  tab.pointer_up()
}

// The farthest are set first, so that no press lands on a stone that's already there.
pub fn set_stones(tab: BrowserTab, stones: [(Shape, Int, Int)]) {
  for (shape, column, row) in stones.sorted_by(stone => stone.2) {
    stroke(tab, shape.title, [(column, row)])
  }
}

pub fn text_of(tab: BrowserTab, selector: Str) -> Text { tab.texts(css(selector)).join(" | ") }
pub fn tally(tab: BrowserTab) -> Text { text_of(tab, ".tally") }

pub fn seat_counts(tab: BrowserTab) -> Text { text_of(tab, ".seat strong") }
pub fn raked(tab: BrowserTab) -> Text { text_of(tab, ".raked").replace(" raked", "") }

pub fn steps_on_slider(tab: BrowserTab) -> Int {
  tab.value("Steps taken").to_int() else panic("the slider has a number")
}

pub fn is_visiting(tab: BrowserTab) -> Bool { tab.is_visible("Back to mine") }
pub fn is_asking(tab: BrowserTab) -> Bool { tab.count(css("dialog[open]")) == 1 }

pub fn save_from_other_tab(tab: BrowserTab, garden: Str) {
  tab.store(:local, "garden", "\"{garden}\"")
}

// Just what's in the browser's storage, which has the garden's spelling in quotes.
pub fn saved_text(tab: BrowserTab) -> Text? { tab.stored(:local, "garden") }

pub fn has_saved(tab: BrowserTab, garden: Str) -> Bool { saved_text(tab) == "\"{garden}\"" }

pub fn saved_garden(tab: BrowserTab) -> Garden {
  text = saved_text(tab) else panic("a garden has been saved")
  spelling.read(text.replace(`"`, "")) else panic("what's saved is a garden")
}
