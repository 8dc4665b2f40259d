// What a change to the garden does to the gardener's work, and to the wild moss.
import test_tabs { css, wait }
import ./picture/camera
import ./pixels { are_alike, colors_along, jacket_near, looks, looks_raked, stands_at }
import ./player {
  arrive, arrive_at_finished, finish, link_to, point, raked, save_from_other_tab, steps_on_slider,
  stroke, text_of,
}
import ./rules/grid
import ./rules/raking { Raking }
import ./rules/samples { empty, garden_of }
import ./rules/sight { Seat }
import ./rules/stones { Stone }

with test_tabs

test "a stone spoils just the gravel round it, from above and from each seat" {
  set_time_limit(120s)
  tab = arrive_at_finished(empty)
  stroke(tab, "Low", [(7, 10)])
  expect raked(tab) == "349 of 398"
  tab.type("Steps taken", "0")
  wait(1s)
  expect raked(tab) == "349 of 398" and not looks_raked(tab, 7, 13)
  expect [(3, 10), (7, 14), (12, 13), (22, 4)].all(it => looks_raked(tab, it.0, it.1))
  for seat in Seat.all {
    tab.click(css("#seat-{seat.name}"))
    wait(1s)
    viewpoint = camera.from_seat(seat, [Stone { shape: :low, cell: 257 }])
    expect looks_raked(tab, 12, 12, viewpoint: viewpoint)
    expect not looks_raked(tab, 9, 11, viewpoint: viewpoint)
  }

  finish(tab)
  tab.click("Rake again")
  expect raked(tab) == "0 of 398" and tab.is_visible("Pause")
}

test "his way takes the slabs, and goes round moss" {
  set_time_limit(120s)
  (garden, place, count) = each(
    ("g19-s1-g12-s13-g355", (7, 10), "344 of 385"),
    ("g19-s1-g281-m24-g75", (21, 14), "304 of 374"),
  )
  tab = arrive_at_finished(garden)
  stroke(tab, "Low", [place])
  expect raked(tab) == count
}

test "dragging leaves no trail, and Escape or Undo brings his work back" {
  set_time_limit(120s)
  tab = arrive_at_finished("{empty}-L257")
  point(tab, 7, 10)
  tab.pointer_down()
  for column in [2, 7, 12] { point(tab, column, 0) }
  wait(5s)
  expect stands_at(tab, grid.gate) and looks_raked(tab, 4, 2) and not looks_raked(tab, 12, 2)
  point(tab, 19, 10)
  if each(true, false) {
    tab.pointer_up()
    expect raked(tab) == "314 of 398"
    wait(900ms)
    expect looks_raked(tab, 12, 2)
    tab.click("Undo")
  } else {
    tab.press("escape")
  }

  expect raked(tab) == "398 of 398"
  wait(4s)
  expect tab.is_visible("Rake again") and stands_at(tab, grid.gate) and looks_raked(tab, 19, 12)
}

test "a stone that goes from moss to moss spoils nothing" {
  set_time_limit(120s)
  tab = arrive_at_finished("g19-s1-g237-m2-g141-L257")
  stroke(tab, "Low", [(7, 10), (8, 10)])
  expect raked(tab) == "397 of 397" and tab.is_visible("He's finished, without a footprint.")
  expect looks(tab, 7, 10) == :moss and looks(tab, 8, 10) == :stone
}

test "a change leaves him where he stood, even in midstride" {
  set_time_limit(120s)
  tab = arrive(address: link_to(empty))
  wait(1s)
  tab.click("Pause")
  wait(1s)
  cell = Raking.of(garden_of([])).steps[steps_on_slider(tab)].from
  stood = jacket_near(tab, cell)
  stroke(tab, "Low", [(7, 13)])
  wait(1s)
  expect stood.size > 3 and jacket_near(tab, cell) == stood
}

test "a cell that's half raked as a change comes is unraked" {
  set_time_limit(120s)
  tab = arrive(address: link_to(empty))
  tab.type("Steps taken", "100")
  expect raked(tab) == "85 of 399"

  // A step takes 222 milliseconds.
  tab.set_frame_rate(60)
  tab.click("Carry on")
  wait(170ms)
  tab.click("Pause")
  expect steps_on_slider(tab) == 100
  stroke(tab, "Low", [(7, 3)])
  expect raked(tab) == "85 of 398"
}

test "he's put back at the gate if his cell is covered, or cut off" {
  set_time_limit(120s)
  tab = arrive_at_finished(empty)
  steps = Raking.of(garden_of([])).steps
  taken = steps.find_where(step => step.is_raking and step.from == grid.cell_at(8, 8))
  tab.type("Steps taken", "{taken else panic("he goes everywhere")}")
  tab.click("Carry on")
  if each(true, false) {
    stroke(tab, "Low", [(8, 8)])
  } else {
    stroke(tab, "Moss", [(7, 6), (9, 6), (10, 8), (9, 10), (7, 10), (6, 8), (7, 6)])
    expect tab.has_text(css(".doings"), " 1 patch is cut off")
  }

  wait(1s)
  expect stands_at(tab, grid.gate) and tab.has_text(css(".doings"), "He's waiting at the gate.")
  expect looks_raked(tab, 20, 12) and looks_raked(tab, 8, 15)
  wait(2s)
  expect steps_on_slider(tab) > 0
}

test "a change that leaves nothing to rake leaves him finished" {
  set_time_limit(120s)
  tab = arrive_at_finished("g19-s1-g180-m25-g175")
  stroke(tab, "Low", [(7, 14)])
  wait(3s)
  expect raked(tab) == "199 of 199" and tab.has_text(css(".doings"), "He's finished")
  tab.click("Rake again")
  expect raked(tab) == "0 of 199"
}

type Replacement = redo | start_over | leave_visit | other_tab

test "every other replacement of the garden is a change like any other" {
  set_time_limit(120s)
  replacement = each(Replacement.all)
  tab = arrive()
  save_from_other_tab(tab, "{empty}-L257")
  if replacement == :redo {
    stroke(tab, "Clear", [(7, 10)])
    tab.click("Undo")
  } else if replacement != :other_tab {
    save_from_other_tab(tab, empty)
    tab.visit("/?garden={empty}-L257")
  }

  finish(tab)
  match replacement {
    :redo => tab.click("Redo")
    :start_over => tab.click("Start over")
    :leave_visit => tab.click("Back to mine")
    :other_tab => save_from_other_tab(tab, empty)
  }

  wait(1s)
  expect raked(tab) == "349 of 399" and steps_on_slider(tab) == 0
  wait(2s)
  expect steps_on_slider(tab) > 0
}

test "gravel that's cut off loses its lines and grows moss, until a slab lets him in" {
  set_time_limit(120s)
  tab = arrive_at_finished("g19-s1-g281-m24-g75")
  tab.click("Hurry")
  stroke(tab, "Moss", [(0, 12)])
  expect raked(tab) == "270 of 299" and tab.has_text(css(".doings"), " 1 patch is cut off")
  wait(1s)
  expect not looks_raked(tab, 20, 14) and looks_raked(tab, 20, 10)
  wait(5s)
  expect raked(tab) == "299 of 299" and looks(tab, 20, 14) == :moss
  stroke(tab, "Slab", [(12, 12)])
  expect raked(tab) == "275 of 374" and text_of(tab, ".doings") == "He's waiting at the gate."
  expect looks(tab, 20, 14) == :gravel
  wait(10s)
  expect raked(tab) == "374 of 374" and looks_raked(tab, 20, 14)
}

test "wild moss stays just as it is, while its gravel is cut off" {
  set_time_limit(120s)
  tab = arrive_at_finished("g19-s1-g280-m25-g75")
  mossy = colors_along(tab, [14])
  expect looks(tab, 8, 14) == :moss
  for place in [(7, 5), (19, 14)] {
    stroke(tab, "Low", [place])
    expect are_alike(colors_along(tab, [14]), mossy)
  }

  finish(tab)
  stroke(tab, "Slab", [(12, 12)])
  expect not are_alike(colors_along(tab, [14]), mossy)
  tab.click("Undo")
  expect are_alike(colors_along(tab, [14]), mossy)
  tab.click("Rake again")
  expect are_alike(colors_along(tab, [14]), mossy)
}

test "the slider takes back no wild moss" {
  set_time_limit(120s)
  tab = arrive_at_finished("g19-s1-g280-m25-g75")
  mossy = colors_along(tab, [14])
  expect raked(tab) == "299 of 299" and looks(tab, 8, 14) == :moss
  tab.type("Steps taken", "0")
  expect raked(tab) == "0 of 299" and colors_along(tab, [14]) == mossy
}

test "a repaired garden looks just like one that was raked in one go" {
  set_time_limit(120s)
  tab = arrive_at_finished(empty)
  tab.click("Hurry")
  stroke(tab, "Low", [(7, 10)])
  wait(3500ms)
  stroke(tab, "Moss", [(12, 5), (14, 6)])
  wait(12s)
  expect tab.is_visible("Rake again")
  repaired = colors_along(tab, [1, 4, 7, 13, 14])
  tab.reload()
  finish(tab)
  expect are_alike(colors_along(tab, [1, 4, 7, 13, 14]), repaired)
}
