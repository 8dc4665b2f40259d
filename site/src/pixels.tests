// Reading the picture back from the canvas, for the page tests.
import test_tabs { BrowserTab, TestColor, css, wait }
import vectors { vec2 }
import ./picture/camera { Camera }
import ./player { canvas, scale_of, spot_of }
import ./rules/grid { Cell, Point }

pub fn color_at(tab: BrowserTab, spot: Point) -> TestColor {
  tab.color_at(canvas(), spot.x, spot.y)
}

// The average color round a cell's center, which evens out the furrows and the grain.
fn color_of(tab: BrowserTab, column: Int, row: Int) -> TestColor {
  place = spot_of(tab, column, row)
  colors = List.filled_by(8, i => tab.color_at(canvas(), place.x, place.y + F64(i - 4)))
  TestColor {
    r: colors.sum(it => it.r) / 8,
    g: colors.sum(it => it.g) / 8,
    b: colors.sum(it => it.b) / 8,
  }
}

pub type Looks = gravel | moss | stone

// What the picture shows at a cell, once the pointer is out of the way.
pub fn looks(tab: BrowserTab, column: Int, row: Int) -> Looks {
  tab.hover(css("h1"))
  wait(1s)
  color = color_of(tab, column, row)
  if color.g > color.r + 8 and color.g > color.b + 25 { return :moss }
  if color.r > 175 { :gravel } else { :stone }
}

// Only a finished line has a sunlit side. Gravel that looks neither raked nor smooth fails the
// test.
pub fn looks_raked(tab: BrowserTab, column: Int, row: Int, viewpoint: Camera = :overhead) -> Bool {
  scale = scale_of(tab)
  center = grid.center_of(grid.cell_at(column, row))
  reds = List
    .filled_by(19, i => viewpoint.project(center + vec2(0.0, F64(i - 9))) * scale)
    .map(spot => color_at(tab, spot).r)
  is_sunlit = reds.any(red => red > 228)
  expect is_sunlit or reds.all(red => red <= 225)
  is_sunlit
}

// His jacket is the only blue thing on the gravel.
pub fn shows_jacket(tab: BrowserTab, spot: Point) -> Bool {
  color = color_at(tab, spot)
  color.b > color.r + 30
}

// One of the two spots may be on his belt.
pub fn stands_at(tab: BrowserTab, cell: Cell) -> Bool {
  [35.0, 50.0].any(height => {
    shows_jacket(tab, spot_of(tab, grid.column_of(cell), grid.row_of(cell), height: height))
  })
}

// The spots that show his jacket, along a line across the picture.
pub fn jacket_near(tab: BrowserTab, cell: Cell) -> List<Point> {
  middle = spot_of(tab, grid.column_of(cell), grid.row_of(cell), height: 45.0)
  List
    .filled_by(41, i => middle + vec2(F64(2 * i - 40), 0.0))
    .filter(spot => shows_jacket(tab, spot))
}

// The reds along some rows, once the pointer is out of the way.
pub fn colors_along(tab: BrowserTab, rows: [Int]) -> List<Int> {
  tab.hover(css("h1"))
  wait(1s)
  rows.flat_map(row => {
    (from, to) = (spot_of(tab, 0, row), spot_of(tab, 16, row))
    List.filled_by(30, i => from.mix(to, F64(i) / 29.0)).map(it => color_at(tab, it).r)
  })
}

pub fn are_alike(a: [Int], b: [Int]) -> Bool {
  every i in 0..a.size { (a[i] - b[i]).abs() <= 3 }
}
