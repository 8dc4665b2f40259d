// Undo and Redo, as the player goes between their own garden and a shared one.
import test_tabs { BrowserTab, wait }
import ./visitor { arrive_with, has_saved, point, stroke, tally, text_of }

with test_tabs

const empty = "g19-s1-g380"
const one_stone = "g19-s1-g380-T287"
const shared = "g19-s1-g380-M364-L43"

fn follow_link() -> BrowserTab {
  tab = arrive_with(one_stone, "/?garden={shared}")
  tab.type("Steps taken", "0")
  tab
}

fn is_visiting(tab: BrowserTab) -> Bool { tab.is_visible("Back to mine") }

test "a garden that a shared one replaced can be brought back after Back and Forward" {
  set_time_limit(120s)
  tab = follow_link()
  tab.click("Keep this instead")
  tab.click("Replace it")
  tab.back()
  expect is_visiting(tab) and tab.is_disabled("Undo")
  tab.click("Back to mine")
  expect tally(tab) == "2 stones, 2 islands" and tab.is_enabled("Undo")
  tab.click("Undo")
  expect tally(tab) == "1 stone, 1 island" and has_saved(tab, one_stone)
  tab.back()
  tab.forward()
  tab.click("Redo")
  expect has_saved(tab, shared)
}

test "on a visit, Undo stops at the visit's start, and it's there for Start over on returning" {
  set_time_limit(120s)
  tab = follow_link()
  for button in ["Back to mine", "Start over", "Replace it"] { tab.click(button) }
  tab.back()
  stroke(tab, "Low", [(4, 10)])
  expect tally(tab) == "3 stones, 3 islands"
  tab.click("Undo")
  expect tab.is_disabled("Undo")
  tab.press("ctrl+z")
  expect tally(tab) == "2 stones, 2 islands" and has_saved(tab, empty)
  tab.forward()
  expect tally(tab) == "0 stones, 0 islands" and tab.is_enabled("Undo")
  tab.click("Undo")
  expect has_saved(tab, one_stone)
}

test "keeping a shared garden is one more step, after those from before the visit" {
  set_time_limit(120s)
  tab = follow_link()
  tab.click("Back to mine")
  stroke(tab, "Low", [(0, 4)])
  tab.back()
  tab.click("Keep this instead")
  tab.click("Replace it")
  tab.click("Undo")
  expect has_saved(tab, "{one_stone}-L100") and tab.is_enabled("Undo")
  tab.click("Undo")
  expect has_saved(tab, one_stone)
}

test "another tab's save ends Undo and Redo even during a visit, as the dialog says" {
  set_time_limit(120s)
  tab = follow_link()
  tab.click("Keep this instead")
  expect text_of(tab, "dialog p")
    == "Your own garden will be replaced. Undo can bring it back, until you reload or change your garden in another tab."
  tab.click("Replace it")
  tab.back()
  tab.store(:local, "garden", "\"{empty}-L100\"")
  wait(1s)
  tab.click("Back to mine")
  expect tally(tab) == "1 stone, 1 island" and has_saved(tab, "{empty}-L100")
  expect tab.is_disabled("Undo") and tab.is_disabled("Redo")
}

test "a stone that's in the hand as a visit begins is put back, and leaves Undo as it was" {
  set_time_limit(120s)
  tab = follow_link()
  tab.click("Back to mine")
  stroke(tab, "Low", [(0, 4)])
  point(tab, 12, 11)
  for key in ["enter", "left"] { tab.press(key) }
  tab.back()
  tab.forward()
  tab.click("Moss")
  expect has_saved(tab, "{one_stone}-L100") and tab.is_enabled("Undo")
  tab.click("Undo")
  expect has_saved(tab, one_stone)
}
