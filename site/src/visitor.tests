// What a visitor does in the courtyard, for the page tests.
import test_tabs { BrowserTab, TestColor, css, open_blank_tab, wait }
import ./picture/camera { Camera }
import ./rules/garden { Garden }
import ./rules/grid { Point }
import ./rules/spelling
import ./rules/stones { Shape }

pub fn canvas() -> Text { css("#courtyard") }

pub fn arrive(address: Str = "/") -> BrowserTab {
  tab = open_blank_tab()
  tab.set_frame_rate(4)
  tab.visit(address)
  tab
}

pub fn arrive_with(own: Str, address: Str) -> BrowserTab {
  tab = open_blank_tab()
  tab.set_frame_rate(4)
  tab.store(:local, "garden", "\"{own}\"")
  tab.visit(address)
  tab
}

// Nothing is raked, and the gardener waits at the gate for the button.
pub fn arrive_at_empty() -> BrowserTab {
  tab = arrive()
  tab.type("Steps taken", "0")
  tab.click("Start over")
  tab
}

pub fn finish(tab: BrowserTab) {
  tab.type("Steps taken", tab.attribute("Steps taken", "max") else "")
}

// Where a cell is on the canvas, or something that's this high above it.
pub fn spot_of(tab: BrowserTab, column: Int, row: Int, height: F64 = 0.0) -> Point {
  place = Camera.overhead.project(grid.center_of(grid.cell_at(column, row)), height: height)
  place * (tab.bounding_box(canvas()).width / camera.frame_width)
}

pub fn point(tab: BrowserTab, column: Int, row: Int, height: F64 = 0.0) {
  place = spot_of(tab, column, row, height: height)
  tab.point_at(canvas(), place.x, place.y)
}

// Presses at the first cell, and lets go at the last.
pub fn stroke(tab: BrowserTab, tool: Str, cells: [(Int, Int)]) {
  tab.click(tool)
  for i, (column, row) in cells {
    point(tab, column, row)
    if i == 0 { tab.pointer_down() }
  }

  tab.pointer_up()
}

// The farthest are set first, so that no press lands on a stone that's already there.
pub fn set_stones(tab: BrowserTab, stones: [(Shape, Int, Int)]) {
  for (shape, column, row) in stones.sorted_by(stone => stone.2) {
    stroke(tab, shape.title, [(column, row)])
  }
}

pub fn text_of(tab: BrowserTab, selector: Str) -> Text { tab.texts(css(selector)).join(" | ") }
pub fn tally(tab: BrowserTab) -> Text { text_of(tab, ".tally") }

pub fn is_asking(tab: BrowserTab) -> Bool { tab.count(css("dialog[open]")) == 1 }

pub fn has_saved(tab: BrowserTab, garden: Str) -> Bool {
  tab.stored(:local, "garden") == "\"{garden}\""
}

pub fn saved_garden(tab: BrowserTab) -> Garden {
  text = tab.stored(:local, "garden") else panic("a garden has been saved")
  spelling.read(text.replace(`"`, "")) else panic("what's saved is a garden")
}

// The average color round a cell's center, which evens out the furrows and the grain.
pub fn color_of(tab: BrowserTab, column: Int, row: Int) -> TestColor {
  place = spot_of(tab, column, row)
  colors = List.filled_by(8, i => tab.color_at(canvas(), place.x, place.y + F64(i - 4)))
  TestColor {
    r: colors.sum(it => it.r) / 8,
    g: colors.sum(it => it.g) / 8,
    b: colors.sum(it => it.b) / 8,
  }
}

// Only a finished line has a sunlit side.
pub fn looks_raked(tab: BrowserTab, column: Int, row: Int) -> Bool {
  spot = spot_of(tab, column, row)
  any i in -5..=5 { tab.color_at(canvas(), spot.x, spot.y + F64(i)).r > 228 }
}

pub type Looks = gravel | moss | stone

// What the picture shows at a cell, once the pointer is out of the way.
pub fn looks(tab: BrowserTab, column: Int, row: Int) -> Looks {
  tab.hover(css("h1"))
  wait(1s)
  color = color_of(tab, column, row)
  if color.g > color.r + 8 and color.g > color.b + 25 { return :moss }
  if color.r > 175 { :gravel } else { :stone }
}
