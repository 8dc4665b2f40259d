import test_tabs { BrowserTab, css, open_blank_tab }
import ./visitor { arrive, tally }

with test_tabs

const one_stone = "g19-s1-g380-T287"
const shared = "g19-s1-g380-M364-L43"

fn arrive_with(own: Str, address: Str) -> BrowserTab {
  tab = open_blank_tab()
  tab.set_frame_rate(4)
  tab.store(:local, "garden", "\"{own}\"")
  tab.visit(address)
  tab
}

fn is_asking(tab: BrowserTab) -> Bool { tab.count(css("dialog[open]")) == 1 }

fn has_saved(tab: BrowserTab, garden: Str) -> Bool {
  tab.stored(:local, "garden") == "\"{garden}\""
}

test "keeping a shared garden asks first, and can be canceled or undone" {
  set_time_limit(120s)
  tab = arrive_with(one_stone, "/?garden={shared}")
  tab.click("Keep this instead")
  expect is_asking(tab) and tab.has_text(css("dialog"), "Your own garden will be replaced.")
  expect tab.texts(css("dialog button")) == ["Cancel", "Replace it"] and tab.is_focused("Cancel")
  tab.click("Cancel")
  expect not is_asking(tab) and tab.is_visible("Back to mine")
  expect tab.address() == "/?garden={shared}" and has_saved(tab, one_stone)
  tab.click("Keep this instead")
  tab.click("Replace it")
  expect tally(tab) == "2 stones, 2 islands" and tab.address() == "/" and has_saved(tab, shared)
  tab.click("Undo")
  expect tally(tab) == "1 stone, 1 island" and has_saved(tab, one_stone)
}

test "starting over asks first, and Escape leaves the garden as it was" {
  set_time_limit(120s)
  tab = arrive_with(one_stone, "/")
  tab.click("Start over")
  expect is_asking(tab) and tab.is_focused("Cancel")
  tab.press("escape")
  expect not is_asking(tab) and tally(tab) == "1 stone, 1 island" and has_saved(tab, one_stone)
  expect tab.is_disabled("Undo")
  tab.click("Start over")
  tab.click("Replace it")
  expect tally(tab) == "0 stones, 0 islands" and has_saved(tab, "g19-s1-g380")
  tab.click("Undo")
  expect has_saved(tab, one_stone)
}

test "starting over doesn't ask on a first visit, or in a shared garden" {
  set_time_limit(120s)
  tab = arrive()
  tab.click("Start over")
  expect not is_asking(tab) and tally(tab) == "0 stones, 0 islands"
  tab.store(:local, "garden", "\"{one_stone}\"")
  tab.visit("/?garden={shared}")
  tab.click("Start over")
  expect not is_asking(tab) and tally(tab) == "0 stones, 0 islands" and has_saved(tab, one_stone)
}
