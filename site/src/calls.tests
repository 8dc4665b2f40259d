// Calling the gardener to a spot with Rake here.
import test_tabs { BrowserTab, TestColor, css, wait }
import vectors { vec2 }
import ./picture/camera
import ./pixels { are_alike, color_at, colors_along, jacket_near, looks_raked, stands_at }
import ./player {
  arrive, arrive_at_empty, arrive_at_finished, canvas, finish, follow_link, has_saved, link_to,
  point, raked, saved_text, scale_of, spot_of, steps_on_slider, stroke, tally, text_of,
}
import ./rules/grid { Cell }
import ./rules/model
import ./rules/raking { Raking }
import ./rules/samples { empty, garden_of, one_stone }
import ./rules/sight { Seat }
import ./rules/spelling

with test_tabs

const nothing_there = "There's nothing to rake there."

fn call(tab: BrowserTab, column: Int, row: Int) { stroke(tab, "Rake here", [(column, row)]) }

fn arrive_at_smooth(garden: Str) -> BrowserTab {
  tab = arrive(address: link_to(garden))
  tab.type("Steps taken", "0")
  tab
}

// Leaves the slider at the first step where this many cells are raked.
fn skip_to_count(tab: BrowserTab, count: Int) {
  var steps = 0
  loop {
    tab.type("Steps taken", "{steps}")
    so_far = raked(tab).cut(' ').0.to_int() else panic("it begins with a number")
    if so_far >= count { return }
    steps += count - so_far
  }
}

test "a call sends him at once, and the garden ends up as it would have" {
  set_time_limit(120s)
  tab = arrive_at_smooth(empty)
  call(tab, 7, 5)
  expect raked(tab) == "0 of 399" and tab.is_visible("Pause")
  wait(1s)
  expect steps_on_slider(tab) > 0
  tab.click("Hurry")
  wait(22s)
  expect raked(tab) == "399 of 399" and stands_at(tab, grid.gate)
  called = colors_along(tab, [1, 3, 5, 8, 13])
  tab.reload()
  finish(tab)
  expect are_alike(colors_along(tab, [1, 3, 5, 8, 13]), called)
}

test "a call begins a new outing from where he stands, and the count carries on" {
  set_time_limit(120s)
  tab = arrive_at_smooth(empty)
  skip_to_count(tab, 105)
  wait(1s)
  cell = Raking.of(garden_of([])).steps[steps_on_slider(tab)].from
  stood = jacket_near(tab, cell)
  call(tab, 7, 4)
  expect raked(tab) == "105 of 399" and steps_on_slider(tab) == 0
  wait(1s)
  expect steps_on_slider(tab) > 0 and jacket_near(tab, cell) != stood
  tab.type("Steps taken", "0")
  wait(1s)
  expect raked(tab) == "105 of 399" and stood.size > 3 and jacket_near(tab, cell) == stood
  expect looks_raked(tab, 12, 14) and not looks_raked(tab, 7, 4)
}

test "a refused call doesn't stop him, or move the slider" {
  set_time_limit(120s)
  tab = arrive(address: link_to("g19-s1-g280-m25-g75"))
  tab.click("Rake here")
  (taken, steps) = (steps_on_slider(tab), tab.attribute("Steps taken", "max"))
  call(tab, 12, 15)
  expect tab.is_visible(nothing_there) and tab.is_visible("Pause")
  expect taken <= steps_on_slider(tab) <= taken + 2
  wait(1s)
  expect steps_on_slider(tab) > taken + 2 and tab.attribute("Steps taken", "max") == steps
  finish(tab)
  wait(20s)
  expect not tab.is_visible(nothing_there)
  call(tab, 7, 5)
  expect tab.is_visible(nothing_there)
    and raked(tab) == "299 of 299"
    and tab.is_visible("Rake again")
}

test "a refused call neither sends him nor holds him back while he waits" {
  set_time_limit(120s)
  tab = arrive_at_finished(empty)
  stroke(tab, "Low", [(7, 10)])
  call(tab, 22, 14)
  expect tab.is_visible(nothing_there)

  // He hasn't set out, so Undo brings his work back.
  tab.click("Undo")
  expect raked(tab) == "399 of 399"
  tab.click("Redo")
  wait(1500ms)
  call(tab, 22, 14)
  expect tab.is_visible("Rake")
  wait(1s)
  expect tab.is_visible("Pause")
  tab.click("Pause")
  call(tab, 22, 14)
  wait(3s)
  expect tab.is_visible("Carry on")
}

test "a call isn't saved or undone, and leaves Redo as it was" {
  set_time_limit(120s)
  tab = arrive_at_empty()
  stroke(tab, "Low", [(7, 10)])
  tab.click("Undo")
  saved = saved_text(tab)
  stroke(tab, "Rake here", [(3, 3), (9, 9)])
  expect tab.is_visible("Pause") and saved_text(tab) == saved and tab.address() == "/"
  tab.click("Redo")
  expect tally(tab) == "1 stone, 1 island"
}

// The gardener's hat, hands and rake are warm too, but they're brighter or darker.
fn is_tint(color: TestColor) -> Bool { 13 < color.r - color.g < 32 and 140 < color.r < 225 }

// Those of these cells that are tinted, once the pointer is out of the way.
fn tinted(tab: BrowserTab, cells: Set<Cell>, viewpoint: camera.Camera = :overhead) -> Set<Cell> {
  tab.hover(css("h1"))
  wait(300ms)
  scale = scale_of(tab)

  // These two spots are clear of the dots that show his next steps, and his belt can't cover both.
  cells.filter(cell => [-14.0, 14.0].all(aside => {
    spot = viewpoint.project(grid.center_of(cell) + vec2(aside, aside / 2.0)) * scale
    is_tint(color_at(tab, spot))
  }))
}

// What a call marks while the whole garden is smooth.
fn marks_at(garden: Str, column: Int, row: Int) -> Set<Cell> {
  read_back = spelling.read(garden) else panic("it's a garden")
  model.marks(read_back, Set<Cell>(), grid.cell_at(column, row))
}

// Checks that just these cells are tinted, and that they're the next ones that he finishes.
fn expect_called_to(tab: BrowserTab, marked: Set<Cell>, raked_before: Int) {
  nearby = grid.cells_where(cell => marked.any(it => grid.steps_between(it, cell) <= 1))
  tab.click("Pause")
  tab.type("Steps taken", "0")
  expect raked(tab).starts_with("{raked_before} of") and tinted(tab, nearby).same_as(marked)
  skip_to_count(tab, raked_before + marked.size)
  expect tinted(tab, nearby).is_empty()
}

test "a call tints the gravel within three steps, until he has raked it" {
  set_time_limit(120s)
  (row, raked_before) = each((5, 0), (4, 105))
  tab = arrive_at_smooth(empty)
  skip_to_count(tab, raked_before)
  call(tab, 7, row)
  marked = marks_at(empty, 7, row)
  expect marked.size == 37
  expect_called_to(tab, marked, raked_before)

  // Seventeen are left, and he may be standing in front of three.
  skip_to_count(tab, raked_before + 20)
  expect 14 <= tinted(tab, marked).size <= 17
}

test "a call can be made with the keys, and leaves Undo and the address alone" {
  set_time_limit(120s)
  tab = arrive_at_smooth(empty)
  tab.press_in(canvas(), "9")
  for _ in 0..13 { tab.press("left") }
  for _ in 0..8 { tab.press("up") }
  expect text_of(tab, ".cursor") == "Row 1, column 1: gravel"
  tab.press("enter")
  expect tab.is_visible("Pause") and tab.is_disabled("Undo") and tab.address() == link_to(empty)
  expect marks_at(empty, 0, 0).size == 12
  expect_called_to(tab, marks_at(empty, 0, 0), 0)
}

type Aim = foot | top | keys

test "a call on any part of a stone is a call to its middle, and doesn't pick it up" {
  set_time_limit(120s)
  garden = "{empty}-M187"
  tab = arrive_at_smooth(garden)
  tab.click("Rake here")
  aim = each(Aim.all)
  if aim == :keys {
    for key in ["right", "right", "enter"] { tab.press_in(canvas(), key) }
    expect text_of(tab, ".cursor") == "Row 9, column 14: mountain stone"
  } else {
    if aim == :foot { point(tab, 13, 8) } else { point(tab, 12, 7, height: 90.0) }
    expect tab.count(css(".grasping")) == 0
    tab.pointer_down()
    point(tab, 18, 12)
    tab.pointer_up()
  }

  expect tab.is_disabled("Undo") and tab.address() == link_to(garden)

  // Two of the thirty are behind the stone, and one is in its shadow.
  marked = marks_at(garden, 12, 7)
  nearby = grid.cells_where(cell => grid.steps_between(cell, 187) <= 4)
  expect marked.size == 30
  tab.click("Pause")
  tab.type("Steps taken", "0")
  expect tinted(tab, nearby).same_as(marked.filter(it => it is not 136 | 137 | 214))
  skip_to_count(tab, 30)
  expect tinted(tab, marked).is_empty()
}

test "a call before a repair marks just what was spoiled, and smooths nothing more" {
  set_time_limit(120s)
  tab = arrive_at_finished(empty)
  stroke(tab, "Low", [(7, 10)])
  call(tab, 5, 13)
  expect raked(tab) == "349 of 398" and tab.is_visible("Pause")
  marked = marks_at("{empty}-L257", 5, 13).intersection(marks_at("{empty}-L257", 7, 10))
  expect marked.size == 15
  expect_called_to(tab, marked, 349)
}

test "another call replaces the marks, and a change drops them" {
  set_time_limit(120s)
  tab = arrive_at_smooth(empty)
  call(tab, 7, 5)
  call(tab, 17, 11)
  marked = marks_at(empty, 17, 11)
  expect marked.size == 37 and tinted(tab, marks_at(empty, 7, 5)).is_empty()
  expect_called_to(tab, marked, 0)
  skip_to_count(tab, 10)
  tab.click("Carry on")
  stroke(tab, "Low", [(2, 13)])
  expect tinted(tab, marked).is_empty()
  wait(1500ms)
  expect steps_on_slider(tab) == 0
  wait(1s)
  expect steps_on_slider(tab) > 0 and tinted(tab, marked).is_empty()
}

type Event = pause | refusal | empty_gesture | escape | undo | moss_to_moss | rake_again

test "the marks of a call outlast all but a change to the garden, and Rake again" {
  set_time_limit(240s)
  tab = arrive(address: link_to("g19-s1-g280-m25-g75-L302"))
  some_marks = Set.of([grid.cell_at(1, 3), grid.cell_at(3, 5), grid.cell_at(5, 6)])
  for event in Event.all {
    tab.type("Steps taken", "0")
    call(tab, 3, 5)
    tab.click("Pause")
    expect tinted(tab, some_marks).same_as(some_marks)
    match event {
      :pause => wait(3s)
      :refusal => call(tab, 12, 15)
      :empty_gesture => stroke(tab, "Clear", [(12, 3)])
      :escape | :undo => {
        tab.click("Low")
        point(tab, 12, 8)
        tab.pointer_down()
        if event == :escape { tab.press("escape") }
        tab.pointer_up()
        if event == :undo { tab.click("Undo") }
      }
      :moss_to_moss => stroke(tab, "Low", [(2, 12), (4, 12)])
      :rake_again => {
        finish(tab)
        tab.click("Rake again")
      }
    }

    are_kept = event is :pause | :refusal | :empty_gesture | :escape
    expect tinted(tab, some_marks).size == if are_kept { 3 } else { 0 }
  }
}

test "going Back drops the marks, and going Forward doesn't bring them back" {
  set_time_limit(120s)
  tab = follow_link()
  tab.click("Back to mine")
  call(tab, 3, 5)
  tab.click("Pause")
  marked = marks_at(one_stone, 3, 5)
  expect not tinted(tab, marked).is_empty()
  tab.back()
  tab.forward()
  expect has_saved(tab, one_stone) and tinted(tab, marked).is_empty()
}

test "the tint of a call shows from each seat" {
  set_time_limit(120s)
  tab = arrive_at_smooth(empty)
  call(tab, 12, 9)
  tab.click("Pause")
  nearby = grid.cells_where(cell => grid.steps_between(cell, grid.cell_at(12, 9)) <= 4)
  for seat in Seat.all {
    tab.click(css("#seat-{seat.name}"))
    expect tinted(tab, nearby, viewpoint: camera.from_seat(seat, []))
      .same_as(marks_at(empty, 12, 9))
  }
}

// The colors across his first few steps from the gate.
fn colors_of_footprints(tab: BrowserTab) -> List<Int> {
  tab.hover(css("h1"))
  wait(1s)
  Raking.of(garden_of([])).steps[2..5].flat_map(step => {
    spot = spot_of(tab, grid.column_of(step.from), grid.row_of(step.from))
    List.filled_by(13, i => tab.color_at(canvas(), spot.x + F64(i - 6), spot.y).r)
  })
}

test "his footprints stay through a call, but not through a change or Rake again" {
  set_time_limit(120s)
  tab = arrive_at_smooth(empty)
  smooth = colors_of_footprints(tab)
  tab.type("Steps taken", "14")
  printed = colors_of_footprints(tab)
  expect not are_alike(printed, smooth)
  for column in [2, 4] {
    call(tab, column, 14)
    tab.click("Pause")
    expect are_alike(colors_of_footprints(tab), printed)
  }

  if each(true, false) {
    stroke(tab, "Low", [(2, 14)])
    tab.click("Carry on")
  } else {
    finish(tab)
    tab.click("Rake again")
  }

  // At the slider's start, there are no dots to show his next steps.
  for steps in ["1", "0"] { tab.type("Steps taken", steps) }
  expect are_alike(colors_of_footprints(tab), smooth)
}

test "a call takes back no wild moss" {
  set_time_limit(120s)
  tab = arrive(address: link_to("g19-s1-g280-m25-g75"))
  tab.click("Pause")
  mossy = colors_along(tab, [14])
  call(tab, 3, 0)
  tab.click("Pause")
  expect steps_on_slider(tab) == 0 and are_alike(colors_along(tab, [14]), mossy)
}

test "with reduced motion, a call sends him walking, as the button does" {
  set_time_limit(120s)
  tab = arrive(address: link_to(empty), reduces_motion: true)
  stroke(tab, "Low", [(7, 10)])
  call(tab, 5, 13)
  wait(2500ms)
  expect raked(tab) == "349 of 398" and steps_on_slider(tab) > 0 and tab.is_visible("Pause")
}
