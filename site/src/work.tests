// Columns and rows are counted from 0 here, so each is one less than the page announces.
import test_tabs { BrowserTab, css, wait }
import vectors { vec2 }
import ./picture/camera
import ./rules/samples
import ./rules/sight { Seat }
import ./rules/stones { Stone }
import ./visitor { arrive, canvas, finish, looks_raked, point, spot_of, stroke, text_of }

with test_tabs

const bare = "g19-s1-g380"

fn arrive_at_finished(garden: Str) -> BrowserTab {
  tab = arrive(address: "/?garden={garden}")
  finish(tab)
  tab
}

fn raked(tab: BrowserTab) -> Text { text_of(tab, ".raked").replace(" raked", "") }

// His jacket is the only blue thing on the gravel.
fn stands_at(tab: BrowserTab, cell: grid.Cell) -> Bool {
  spot = spot_of(tab, grid.column_of(cell), grid.row_of(cell), height: 35.0)
  color = tab.color_at(canvas(), spot.x, spot.y)
  color.b > color.r + 30
}

fn looks_raked_from(tab: BrowserTab, viewpoint: camera.Camera, column: Int, row: Int) -> Bool {
  scale = tab.bounding_box(canvas()).width / camera.frame_width
  center = grid.center_of(grid.cell_at(column, row))
  List
    .filled_by(17, i => viewpoint.project(center + vec2(0.0, F64(i - 8))) * scale)
    .any(spot => tab.color_at(canvas(), spot.x, spot.y).r > 225)
}

test "a stone spoils just the gravel round it, from above and from each seat" {
  set_time_limit(120s)
  tab = arrive_at_finished(bare)
  stroke(tab, "Low", [(7, 10)])
  expect raked(tab) == "349 of 398"
  tab.type("Steps taken", "0")
  wait(1s)
  expect raked(tab) == "349 of 398" and not looks_raked(tab, 7, 13)
  expect [(3, 10), (7, 14), (12, 13), (22, 4)].all(it => looks_raked(tab, it.0, it.1))
  for seat in Seat.all {
    tab.click(css("#seat-{seat.name}"))
    wait(1s)
    viewpoint = camera.from_seat(seat, [Stone { shape: :low, cell: 257 }])
    expect looks_raked_from(tab, viewpoint, 12, 12) and not looks_raked_from(tab, viewpoint, 9, 11)
  }

  finish(tab)
  tab.click("Rake again")
  expect raked(tab) == "0 of 398" and tab.is_visible("Pause")
}

test "his way takes the slabs, and goes round moss" {
  set_time_limit(120s)
  (garden, place, count) = each(
    ("g19-s1-g12-s13-g355", (7, 10), "344 of 385"),
    ("g19-s1-g281-m24-g75", (21, 14), "304 of 374"),
  )
  tab = arrive_at_finished(garden)
  stroke(tab, "Low", [place])
  expect raked(tab) == count
}

test "dragging leaves no trail, and Escape or Undo brings his work back" {
  set_time_limit(120s)
  tab = arrive_at_finished("{bare}-L257")
  point(tab, 7, 10)
  tab.pointer_down()
  for column in [2, 7, 12] { point(tab, column, 0) }
  wait(5s)
  expect stands_at(tab, grid.gate) and looks_raked(tab, 4, 2) and not looks_raked(tab, 12, 2)
  point(tab, 19, 10)
  if each(true, false) {
    tab.pointer_up()
    expect raked(tab) == "314 of 398"
    wait(900ms)
    expect looks_raked(tab, 12, 2)
    tab.click("Undo")
  } else {
    tab.press("escape")
  }

  expect raked(tab) == "398 of 398"
  wait(4s)
  expect tab.is_visible("Rake again") and stands_at(tab, grid.gate) and looks_raked(tab, 19, 12)
}

test "a stone that goes from moss to moss spoils nothing" {
  set_time_limit(120s)
  tab = arrive_at_finished("g19-s1-g237-m2-g141-L257")
  stroke(tab, "Low", [(7, 10), (8, 10)])
  expect raked(tab) == "397 of 397" and tab.is_visible("He's finished, without a footprint.")
  expect visitor.looks(tab, 7, 10) == :moss and visitor.looks(tab, 8, 10) == :stone
}

test "a change leaves him where he stood, even in midstride" {
  set_time_limit(120s)
  tab = arrive(address: "/?garden={bare}")
  wait(1s)
  tab.click("Pause")
  wait(1s)
  cell = Raking.of(samples.garden_of([])).steps[tab.value("Steps taken").to_int() else 0].from
  middle = spot_of(tab, grid.column_of(cell), grid.row_of(cell), height: 35.0)
  spots = List.filled_by(41, i => middle + vec2(F64(2 * i - 40), 0.0))
  jacket = spots.filter(spot => tab.color_at(canvas(), spot.x, spot.y).r < 70)
  stroke(tab, "Low", [(7, 13)])
  wait(1s)
  expect jacket.size > 3
    and jacket == spots.filter(spot => tab.color_at(canvas(), spot.x, spot.y).r < 70)
}
