// Visiting a shared garden, and what that does to Undo. visit_model.tests takes random walks.
import test_tabs { css, wait }
import ./player {
  arrive, arrive_at_empty, follow_link, has_saved, is_visiting, link_to, point, save_from_other_tab,
  saved_text, stroke, tally, text_of,
}
import ./rules/samples { empty, one_stone, shared }

with test_tabs

// This isn't spelled as the page would save it.
const two_stones = "/?garden=g400-T287-L100"

test "changing a shared garden leaves the player's own alone" {
  set_time_limit(120s)
  tab = arrive_at_empty()
  tab.visit(two_stones)
  stroke(tab, "Low", [(4, 10)])
  expect tally(tab) == "3 stones, 3 islands"
  tab.click("Back to mine")
  expect tally(tab) == "0 stones, 0 islands" and tab.address() == "/" and tab.is_disabled("Undo")
}

test "changes to a shared garden are still there after a reload" {
  set_time_limit(120s)
  tab = arrive(address: two_stones)
  stroke(tab, "Low", [(4, 10)])
  tab.reload()
  expect tally(tab) == "3 stones, 3 islands" and tab.is_visible("Back to mine")
  expect saved_text(tab) is none
}

test "after going home, a visitor can go back to the shared garden that they changed" {
  set_time_limit(120s)
  tab = arrive_at_empty()
  tab.visit(two_stones)
  stroke(tab, "Low", [(4, 10)])
  tab.click("Back to mine")
  stroke(tab, "Tall", [(12, 11)])
  tab.back()
  expect tally(tab) == "3 stones, 3 islands" and tab.is_visible("Back to mine")
  stroke(tab, "Low", [(20, 10)])
  tab.forward()
  expect tally(tab) == "1 stone, 1 island" and not tab.is_visible("Back to mine")
  expect has_saved(tab, one_stone)
}

test "a shared garden can be kept, and Undo brings back the one that it replaced" {
  set_time_limit(120s)
  tab = arrive(address: two_stones)
  tab.click("Keep this instead")
  expect has_saved(tab, "{one_stone}-L100") and tab.address() == "/"
  tab.click("Undo")
  expect tally(tab) == "7 stones, 5 islands" and not tab.is_visible("Back to mine")
}

test "a shared garden grants no request until it's kept" {
  set_time_limit(120s)
  tab = arrive(address: link_to("g400-M364-L43-L166-L265"))
  expect tab.count(css(".granted")) == 0
  tab.click("Keep this instead")
  expect tab.count(css(".granted")) == 1
}

test "a damaged link says so, and opens the player's own garden" {
  set_time_limit(120s)
  tab = arrive(address: link_to("g12"))
  expect tab.is_visible("That link is damaged, so this is your own garden.")
  expect tally(tab) == "7 stones, 5 islands"
}

test "a change in another tab leaves a shared garden in view, and is there on going back" {
  set_time_limit(120s)
  tab = arrive(address: two_stones)
  save_from_other_tab(tab, "g400-T287")
  wait(1s)
  expect tally(tab) == "2 stones, 2 islands"
  tab.click("Back to mine")
  expect tally(tab) == "1 stone, 1 island"
}

test "a garden that a shared one replaced can be brought back after Back and Forward" {
  set_time_limit(120s)
  tab = follow_link()
  tab.click("Keep this instead")
  tab.click("Replace it")
  tab.back()
  expect is_visiting(tab) and tab.is_disabled("Undo")
  tab.click("Back to mine")
  expect tally(tab) == "2 stones, 2 islands" and tab.is_enabled("Undo")
  tab.click("Undo")
  expect tally(tab) == "1 stone, 1 island" and has_saved(tab, one_stone)
  tab.back()
  tab.forward()
  tab.click("Redo")
  expect has_saved(tab, shared)
}

test "on a visit, Undo stops at the visit's start, and it's there for Start over on returning" {
  set_time_limit(120s)
  tab = follow_link()
  for button in ["Back to mine", "Start over", "Replace it"] { tab.click(button) }
  tab.back()
  stroke(tab, "Low", [(4, 10)])
  expect tally(tab) == "3 stones, 3 islands"
  tab.click("Undo")
  expect tab.is_disabled("Undo")
  tab.press("ctrl+z")
  expect tally(tab) == "2 stones, 2 islands" and has_saved(tab, empty)
  tab.forward()
  expect tally(tab) == "0 stones, 0 islands" and tab.is_enabled("Undo")
  tab.click("Undo")
  expect has_saved(tab, one_stone)
}

test "keeping a shared garden is one more step, after those from before the visit" {
  set_time_limit(120s)
  tab = follow_link()
  tab.click("Back to mine")
  stroke(tab, "Low", [(0, 4)])
  tab.back()
  tab.click("Keep this instead")
  tab.click("Replace it")
  tab.click("Undo")
  expect has_saved(tab, "{one_stone}-L100") and tab.is_enabled("Undo")
  tab.click("Undo")
  expect has_saved(tab, one_stone)
}

test "another tab's save ends Undo and Redo even during a visit, as the dialog says" {
  set_time_limit(120s)
  tab = follow_link()
  tab.click("Keep this instead")
  expect text_of(tab, "dialog p")
    == "Your own garden will be replaced. Undo can bring it back, until you reload or change your garden in another tab."
  tab.click("Replace it")
  tab.back()
  save_from_other_tab(tab, "{empty}-L100")
  wait(1s)
  tab.click("Back to mine")
  expect tally(tab) == "1 stone, 1 island" and has_saved(tab, "{empty}-L100")
  expect tab.is_disabled("Undo") and tab.is_disabled("Redo")
}

test "a stone that's in the hand as a visit begins is put back, and leaves Undo as it was" {
  set_time_limit(120s)
  tab = follow_link()
  tab.click("Back to mine")
  stroke(tab, "Low", [(0, 4)])
  point(tab, 12, 11)
  for key in ["enter", "left"] { tab.press(key) }
  tab.back()
  tab.forward()
  tab.click("Moss")
  expect has_saved(tab, "{one_stone}-L100") and tab.is_enabled("Undo")
  tab.click("Undo")
  expect has_saved(tab, one_stone)
}
