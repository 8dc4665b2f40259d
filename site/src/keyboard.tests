import test_tabs { BrowserTab, css }
import ./player { arrive, arrive_at_empty, canvas, has_saved, point, tally, text_of }
import ./rules/samples { empty, one_stone }

with test_tabs

fn press_all(tab: BrowserTab, keys: Str) {
  for key in keys.split(' ') { tab.press(key) }
}

test "a garden can be arranged with the keys alone" {
  set_time_limit(120s)
  tab = arrive_at_empty()
  tab.focus(canvas())
  press_all(tab, "3 enter enter right 6 space")
  expect has_saved(tab, "g19-s1-g193-m1-g186-T212")
  expect text_of(tab, ".cursor") == "Row 9, column 14: moss"
  press_all(tab, "left 1 enter up up enter")
  expect has_saved(tab, "g19-s1-g193-m1-g186-T162")
  expect text_of(tab, ".cursor") == "Row 7, column 13: tall stone"
  press_all(tab, "enter down escape down")
  expect text_of(tab, ".cursor") == "Row 9, column 13: gravel"
  press_all(tab, "ctrl+z ctrl+z ctrl+z ctrl+shift+z")
  expect has_saved(tab, "{empty}-T212")
}

test "a stone that's carried by the keys ignores the mouse, and is put down when the focus leaves" {
  set_time_limit(120s)
  tab = arrive_at_empty()
  tab.focus(canvas())
  press_all(tab, "3 enter enter enter left")
  point(tab, 3, 3)
  tab.press("tab")
  expect has_saved(tab, "{empty}-T211")
}

test "a wide stone that's picked up by its edge moves one cell for one arrow" {
  set_time_limit(120s)
  tab = arrive_at_empty()
  tab.focus(canvas())
  press_all(tab, "4 enter enter")
  expect has_saved(tab, "{empty}-F212")
  press_all(tab, "left enter left enter")
  expect has_saved(tab, "{empty}-F211")
}

test "Escape takes back a drag, and the pointer then carries nothing" {
  set_time_limit(120s)
  tab = arrive_at_empty()
  tab.click("Moss")
  point(tab, 3, 3)
  tab.pointer_down()
  point(tab, 9, 3)
  tab.press("escape")
  point(tab, 9, 9)
  tab.pointer_up()
  expect tally(tab) == "0 stones, 0 islands"
}

test "the keys take a seat and pause the gardener, but not while the help is open" {
  set_time_limit(120s)
  tab = arrive()
  press_all(tab, "s s r")
  expect tab.name_of(canvas()) == "The courtyard, from the middle seat"
  expect tab.is_visible("Carry on")
  tab.press("escape")
  tab.click("How it works")
  expect tab.count(css("dl.shortcuts dt")) == 14
  expect tab.has_text(css("dl.shortcuts"), "Rake here")
    and tab.has_text(css(".help p"), "Rake here")
  press_all(tab, "s r escape")
  expect tab.is_visible("Carry on") and not tab.is_visible("Stand up")
}

test "sitting down puts down the stone that the keys are carrying, as one step to undo" {
  set_time_limit(120s)
  tab = arrive(saved: one_stone)
  point(tab, 12, 11)
  tab.focus(canvas())
  press_all(tab, "enter left")
  for seat in ["left", "middle", "right"] {
    tab.press("s")
    expect tab.name_of(canvas()) == "The courtyard, from the {seat} seat"
    expect has_saved(tab, "{empty}-T286")
  }

  tab.press("s")
  expect tab.name_of(canvas()) == "The courtyard"
  tab.click("Undo")
  expect has_saved(tab, one_stone)
}
