// What a player does in the courtyard, for the page tests. Columns and rows are counted from 0, so
// each is one less than the page announces.
import test_tabs { BrowserTab, TestColor, css, open_blank_tab, wait }
import ./picture/camera { Camera }
import ./rules/garden { Garden }
import ./rules/grid { Point }
import ./rules/spelling
import ./rules/stones { Shape }

pub fn canvas() -> Text { css("#courtyard") }

// Every page test opens its tabs here. `saved` is the garden that the browser has from before.
pub fn arrive(
  address: Str = "/",
  saved: Str? = none,
  size: (Int, Int)? = none,
  has_touch: Bool = false,
  reduces_motion: Bool = false,
) -> BrowserTab {
  tab = open_blank_tab()
  tab.set_frame_rate(4)
  if has_touch { tab.add_touch_screen() }
  if reduces_motion { tab.set_reduced_motion(true) }
  if size is some((width, height)) { tab.resize(width, height) }
  if saved is some(garden) { save_from_other_tab(tab, garden) }
  tab.visit(address)
  tab
}

pub fn link_to(garden: Str) -> Text { "/?garden={garden}" }

// Nothing is raked, and the gardener waits at the gate for the button.
pub fn arrive_at_empty() -> BrowserTab {
  tab = arrive()
  tab.type("Steps taken", "0")
  tab.click("Start over")
  tab
}

pub fn finish(tab: BrowserTab) {
  tab.type("Steps taken", tab.attribute("Steps taken", "max") else "")
}

// Where a cell is on the canvas, or something that's this high above it.
pub fn spot_of(tab: BrowserTab, column: Int, row: Int, height: F64 = 0.0) -> Point {
  place = Camera.overhead.project(grid.center_of(grid.cell_at(column, row)), height: height)
  place * (tab.bounding_box(canvas()).width / camera.frame_width)
}

pub fn point(tab: BrowserTab, column: Int, row: Int, height: F64 = 0.0) {
  place = spot_of(tab, column, row, height: height)
  tab.point_at(canvas(), place.x, place.y)
}

// Presses at the first cell, and lets go at the last.
pub fn stroke(tab: BrowserTab, tool: Str, cells: [(Int, Int)]) {
  tab.click(tool)
  for i, (column, row) in cells {
    point(tab, column, row)
    if i == 0 { tab.pointer_down() }
  }

  tab.pointer_up()
}

// The farthest are set first, so that no press lands on a stone that's already there.
pub fn set_stones(tab: BrowserTab, stones: [(Shape, Int, Int)]) {
  for (shape, column, row) in stones.sorted_by(stone => stone.2) {
    stroke(tab, shape.title, [(column, row)])
  }
}

pub fn text_of(tab: BrowserTab, selector: Str) -> Text { tab.texts(css(selector)).join(" | ") }
pub fn tally(tab: BrowserTab) -> Text { text_of(tab, ".tally") }

pub fn is_asking(tab: BrowserTab) -> Bool { tab.count(css("dialog[open]")) == 1 }

pub fn save_from_other_tab(tab: BrowserTab, garden: Str) {
  tab.store(:local, "garden", "\"{garden}\"")
}

// Just what's in the browser's storage, which has the garden's spelling in quotes.
pub fn saved_text(tab: BrowserTab) -> Text? { tab.stored(:local, "garden") }

pub fn has_saved(tab: BrowserTab, garden: Str) -> Bool { saved_text(tab) == "\"{garden}\"" }

pub fn saved_garden(tab: BrowserTab) -> Garden {
  text = saved_text(tab) else panic("a garden has been saved")
  spelling.read(text.replace(`"`, "")) else panic("what's saved is a garden")
}

// The average color round a cell's center, which evens out the furrows and the grain.
pub fn color_of(tab: BrowserTab, column: Int, row: Int) -> TestColor {
  place = spot_of(tab, column, row)
  colors = List.filled_by(8, i => tab.color_at(canvas(), place.x, place.y + F64(i - 4)))
  TestColor {
    r: colors.sum(it => it.r) / 8,
    g: colors.sum(it => it.g) / 8,
    b: colors.sum(it => it.b) / 8,
  }
}

// Only a finished line has a sunlit side.
pub fn looks_raked(tab: BrowserTab, column: Int, row: Int) -> Bool {
  spot = spot_of(tab, column, row)
  any i in -5..=5 { tab.color_at(canvas(), spot.x, spot.y + F64(i)).r > 228 }
}

pub type Looks = gravel | moss | stone

// What the picture shows at a cell, once the pointer is out of the way.
pub fn looks(tab: BrowserTab, column: Int, row: Int) -> Looks {
  tab.hover(css("h1"))
  wait(1s)
  color = color_of(tab, column, row)
  if color.g > color.r + 8 and color.g > color.b + 25 { return :moss }
  if color.r > 175 { :gravel } else { :stone }
}
