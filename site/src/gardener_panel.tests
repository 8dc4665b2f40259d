import random
import test_tabs { BrowserTab, css, wait }
import vectors { vec2 }
import ./pixels { color_at, looks, looks_raked, shows_jacket }
import ./player { arrive, arrive_at_empty, canvas, finish, link_to, spot_of, stroke, text_of }
import ./rules/garden { Cover }
import ./rules/grid { Cell, Point }
import ./rules/route
import ./rules/samples { Change, garden_after, garden_of }
import ./rules/spelling

with test_tabs

test "the gardener rakes the whole courtyard, and can be paused and hurried" {
  set_time_limit(120s)
  tab = arrive_at_empty()
  expect text_of(tab, ".raked") == "0 of 399 raked" and tab.is_visible("He's waiting at the gate.")
  tab.click("Rake")
  wait(2s)
  tab.click("Pause")
  paused_at = tab.value("Steps taken").to_int() else 0
  expect 7 <= paused_at <= 9
  wait(2s)
  expect tab.value("Steps taken") == "{paused_at}" and not looks_raked(tab, 12, 8)
  tab.click("Hurry")
  tab.click("Carry on")
  wait(18s)
  expect text_of(tab, ".raked") == "399 of 399 raked" and looks_raked(tab, 12, 8)
  tab.click("Rake again")
  expect text_of(tab, ".raked") == "0 of 399 raked" and tab.is_visible("Pause")
}

test "the picture shows the cells that his route has finished, going forward or back" {
  set_time_limit(120s)
  tab = arrive_at_empty()
  tab.hover(css("h1"))
  steps = route.plan(garden_of([]))
  for taken in [330, 120] {
    tab.type("Steps taken", "{taken}")
    wait(1s)
    finished = steps[..taken].filter(step => step.is_raking).map(step => step.from)
    expect text_of(tab, ".raked") == "{finished.size} of 399 raked"

    // He may be standing in front of his own row and the three behind it.
    his_row = grid.row_of(steps[taken].from)
    for row in 1..grid.rows {
      if his_row - 3 <= row <= his_row { continue }
      expect looks_raked(tab, 12, row) == finished.has(grid.cell_at(12, row))
    }
  }
}

test "the edge between raked and smooth gravel is soft" {
  set_time_limit(120s)
  tab = arrive_at_empty()
  steps = route.plan(garden_of([]))
  halfway = steps.find_where(step => step.is_raking and grid.row_of(step.from) == 7) else 0

  // This is at the far end of the row from him, beyond the dots that show his next steps.
  column = if grid.column_of(steps[halfway].from) < 12 { 22 } else { 3 }
  (from, to) = (spot_of(tab, column, 7), spot_of(tab, column, 8))
  spots = List.filled_by(25, i => from.mix(to, F64(i) / 24.0))
  reds = [0, halfway, steps.size].map(taken => {
    tab.type("Steps taken", "{taken}")
    wait(1s)
    spots.map(spot => F64(color_at(tab, spot).r))
  })

  // How raked each spot looks, of those where it's easy to tell.
  shares = List
    .filled_by(25, i => (reds[1][i] - reds[0][i], reds[2][i] - reds[0][i]))
    .filter(it => it.1.abs() >= 12.0)
    .map(it => it.0 / it.1)
  expect shares[0] < 0.1 and shares[shares.size - 1] > 0.9
  expect shares.count(share => 0.1 < share < 0.9) >= 6
}

test "gravel that he has only walked over doesn't look finished" {
  set_time_limit(120s)
  tab = arrive_at_empty()
  tab.hover(css("h1"))
  steps = route.plan(garden_of([]))
  expect steps[..12].all(step => not step.is_raking)
  tab.type("Steps taken", "12")
  wait(1s)
  for step in steps[2..8] {
    expect not looks_raked(tab, grid.column_of(step.from), grid.row_of(step.from))
  }
}

test "gravel that's cut off grows moss, unless a slab lets him across" {
  set_time_limit(120s)
  tab = arrive_at_empty()
  stroke(tab, "Moss", [(0, 11), (24, 11)])
  finish(tab)
  expect text_of(tab, ".raked") == "274 of 274 raked" and looks(tab, 12, 14) == :moss
  expect tab.has_text(css(".doings"), " 1 patch is cut off, and left to grow moss.")
  stroke(tab, "Slab", [(8, 11)])
  finish(tab)
  expect text_of(tab, ".raked") == "374 of 374 raked" and looks(tab, 12, 14) == :gravel
  expect text_of(tab, ".doings") == "He's finished, without a footprint."
}

test "cut-off gravel is counted by the patch, and a slab joins nothing" {
  set_time_limit(120s)
  for (garden, patches) in [
    ("g19-s1-g109-m2-g23-m1-g1-m1-g22-m2-g119-m25-g75", "2 patches are"),
    ("g19-s1-g280-m25-g75", "1 patch is"),
    ("g19-s1-g280-m25-g12-s1-g24-s1-g24-s1-g12", "2 patches are"),
  ] {
    tab = arrive(address: link_to(garden))
    finish(tab)
    expect text_of(tab, ".doings")
      == "He's finished, without a footprint. {patches} cut off, and left to grow moss."
    tab.close()
  }
}

// Each cell starts with its own number, and any two that touch are given the same one.
fn count_pieces(cells: [Cell]) -> Int {
  var numbers = cells.map(cell => Int(cell))
  for i, a in cells {
    for j, b in cells[..i] {
      if (grid.center_of(a) - grid.center_of(b)).length() > 60.0 { continue }
      (low, high) = (min(numbers[i], numbers[j]), max(numbers[i], numbers[j]))
      numbers = numbers.map(it => if it == high { low } else { it })
    }
  }

  Set.of(numbers).size
}

test "the page names as many patches as there are pieces of gravel that he doesn't rake" {
  set_time_limit(240s)
  var rng = random.new(3), counts = Set<Int>()
  tab = arrive()
  for _ in 0..12 {
    garden = garden_after(List.filled_by(18, i => {
      cover = if i % 6 == 0 { Cover.slab } else { Cover.moss }
      Change.stroke(cover, rng.below(grid.cell_count), rng.below(grid.cell_count))
    }))

    count = count_pieces(route.cut_off(garden, route.plan(garden)).keys())
    tab.visit(link_to(spelling.spell(garden)))
    expect tab.has_text(css(".doings"), ". {count.with_noun("patch is", "patches are")} cut off")
    counts.add(count)
  }

  expect counts.size > 5
}

test "with the gate walled in, there's nothing to rake" {
  set_time_limit(120s)
  tab = arrive_at_empty()
  stroke(tab, "Moss", [(18, 0), (18, 1), (19, 1), (20, 0)])
  expect text_of(tab, ".doings")
    == "There's no gravel that he can reach. 1 patch is cut off, and left to grow moss."
  expect tab.is_disabled("Rake") and looks(tab, 12, 8) == :moss
}

test "a player who wants less motion finds the work done" {
  set_time_limit(120s)
  tab = arrive(reduces_motion: true)
  expect tab.is_visible("Rake again")
}

test "the gardener is drawn where his route has got to" {
  set_time_limit(120s)
  tab = arrive_at_empty()
  steps = route.plan(garden_of([]))
  for taken in [200, 120] {
    tab.type("Steps taken", "{taken}")
    wait(1s)
    for at in [200, 120] {
      cell = steps[at].from
      spot = spot_of(tab, grid.column_of(cell), grid.row_of(cell), height: 35.0)
      expect shows_jacket(tab, spot) == (at == taken)
    }
  }
}

// Sends him to a cell of the garden that has one tall stone, and looks for his jacket at some
// spots.
fn shows_when_sent_to(tab: BrowserTab, column: Int, row: Int, spots: [Point]) -> Bool {
  steps = route.plan(garden_of([(:tall, 12, 11)]))
  taken = steps.find_where(step => step.from == grid.cell_at(column, row))
  tab.type("Steps taken", "{taken else panic("he goes everywhere")}")
  wait(1s)
  spots.any(spot => shows_jacket(tab, spot))
}

test "the gardener is painted over a stone that he's in front of, and under one that he's behind" {
  set_time_limit(120s)
  tab = arrive(address: link_to("g400-T287"))

  // These are all on the stone, down its right side from above and down its middle from the seat.
  side = List.filled_by(21, i => spot_of(tab, 12, 11, height: F64(i * 5 - 10)) + vec2(10.0, 0.0))
  size = tab.bounding_box(canvas())
  middle = List.filled_by(17, i => vec2(size.width * 0.52, size.height * F64(48 + i) / 100.0))
  expect shows_when_sent_to(tab, 13, 12, side) and not shows_when_sent_to(tab, 13, 10, side)
  tab.click(css("#seat-middle"))
  expect shows_when_sent_to(tab, 12, 13, middle) and not shows_when_sent_to(tab, 12, 9, middle)
}
