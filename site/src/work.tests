// When the gardener stands still, waits for the button and comes by himself.
import test_tabs { wait }
import ./pixels { jacket_near, stands_at }
import ./player {
  arrive, arrive_at_finished, canvas, finish, link_to, point, raked, steps_on_slider, stroke,
}
import ./rules/grid
import ./rules/raking { Raking }
import ./rules/samples { empty, garden_of }

with test_tabs

test "as the page opens, he's already two thirds of the way through his work" {
  set_time_limit(120s)
  tab = arrive(address: link_to(empty))
  expect steps_on_slider(tab) == 279 and tab.attribute("Steps taken", "max") == "419"
  expect raked(tab) == "264 of 399" and tab.is_visible("Pause")
}

test "he comes by himself after two seconds, and repairs what was spoiled" {
  set_time_limit(120s)
  tab = arrive_at_finished(empty)
  stroke(tab, "Low", [(7, 10)])
  wait(1900ms)
  expect steps_on_slider(tab) == 0 and stands_at(tab, grid.gate) and tab.is_visible("Rake")
  wait(1100ms)
  expect steps_on_slider(tab) > 0 and not stands_at(tab, grid.gate) and tab.is_visible("Pause")
  wait(27s)
  expect raked(tab) == "398 of 398" and stands_at(tab, grid.gate)

  // Now that he has set out, Undo is a change like any other.
  tab.click("Undo")
  expect raked(tab) == "349 of 399"
  tab.click("Rake")
  wait(1s)
  expect steps_on_slider(tab) > 0
}

test "he goes on from where he stood, but only at the button if he was paused" {
  set_time_limit(120s)
  is_paused = each(true, false)
  tab = arrive_at_finished(empty)
  tab.click("Hurry")
  tab.click("Rake again")
  wait(4500ms)
  if is_paused { tab.click("Pause") }
  first = Raking.of(garden_of([]))
  taken = steps_on_slider(tab)
  stroke(tab, "Low", [(if grid.column_of(first.steps[taken].from) < 12 { 20 } else { 4 }, 15)])
  wait(500ms)
  stood = jacket_near(tab, first.steps[taken].from)
  wait(if is_paused { 10s } else { 1400ms })
  expect steps_on_slider(tab) == 0 and jacket_near(tab, first.steps[taken].from) == stood
  if is_paused { tab.click("Carry on") } else { expect tab.is_visible("Rake") }
  wait(1s)
  expect stood.size > 3 and steps_on_slider(tab) > 0
  wait(16s)
  expect raked(tab) == "398 of 398" and stands_at(tab, grid.gate)
}

test "he stands still through a gesture that changes nothing, and then carries on" {
  set_time_limit(120s)
  tab = arrive(address: link_to(empty))
  tab.click("Clear")
  point(tab, 3, 14)
  taken = steps_on_slider(tab)
  if each(true, false) {
    tab.pointer_down()
    tab.press("r")
    wait(3s)
    tab.pointer_up()
  } else {
    tab.press_in(canvas(), "enter")
  }

  wait(1900ms)
  expect steps_on_slider(tab) == taken and tab.is_visible("He's waiting until you're done.")
  wait(1100ms)
  expect steps_on_slider(tab) > taken
}

test "during a gesture, the button's key only ends a pause" {
  set_time_limit(120s)
  tab = arrive(address: link_to(empty))
  tab.type("Steps taken", "100")
  expect tab.is_visible("Carry on")
  cell = Raking.of(garden_of([])).steps[100].from
  tab.click("Low")
  point(tab, 7, 3)
  tab.pointer_down()
  tab.press("r")
  wait(3s)
  expect stands_at(tab, cell) and steps_on_slider(tab) == 0 and tab.is_visible("Rake")
  tab.pointer_up()
  wait(1900ms)
  expect stands_at(tab, cell) and steps_on_slider(tab) == 0 and tab.is_visible("Rake")
  wait(1100ms)
  expect steps_on_slider(tab) > 0 and tab.is_visible("Pause")
}

test "a press that's refused isn't a gesture, and doesn't stop him" {
  set_time_limit(120s)
  tab = arrive(address: link_to(empty))
  taken = steps_on_slider(tab)
  stroke(tab, "Flat", [(0, 8)])
  expect tab.is_visible("That stone is too wide to stand so near the edge.")
  expect tab.is_visible("Pause") and tab.is_disabled("Undo")
  wait(1s)
  expect steps_on_slider(tab) > taken + 2
}

test "the button puts down a stone that the keys are carrying, and sends him at once" {
  set_time_limit(120s)
  tab = arrive_at_finished("{empty}-L257")
  point(tab, 7, 10)
  for key in ["enter", "left"] { tab.press_in(canvas(), key) }
  tab.click("Rake")
  wait(1s)
  expect steps_on_slider(tab) > 0
}

test "a slider that's left short of its end holds him through any changes" {
  set_time_limit(120s)
  tab = arrive_at_finished(empty)
  tab.type("Steps taken", "200")
  for column in [3, 20] {
    stroke(tab, "Low", [(column, 14)])
    wait(3s)
    expect steps_on_slider(tab) == 0 and tab.is_visible("Carry on")
  }

  finish(tab)
  tab.click("Undo")
  wait(3s)
  expect tab.is_visible("Pause")
}

test "with nothing to rake he doesn't set out, so Undo still brings his work back" {
  set_time_limit(120s)
  tab = arrive_at_finished(empty)
  stroke(tab, "Moss", [(18, 0), (18, 1), (19, 1), (20, 0)])
  wait(3s)
  expect raked(tab) == "0 of 0"
  tab.click("Undo")
  expect raked(tab) == "399 of 399"
}

test "with reduced motion, the repair is shown finished, and he's never seen to walk" {
  set_time_limit(120s)
  tab = arrive(address: link_to(empty), reduces_motion: true)
  stroke(tab, "Low", [(7, 10)])
  for moment in 1..=10 {
    wait(300ms)
    expect raked(tab) == if moment <= 6 { "349 of 398" } else { "398 of 398" }
    expect stands_at(tab, grid.gate)
  }
}
