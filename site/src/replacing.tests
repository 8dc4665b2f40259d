// Start over and Keep this instead, which ask before they replace the player's own garden.
import test_tabs { BrowserTab, css, wait }
import ./player {
  arrive, arrive_at_empty, has_saved, is_asking, link_to, save_from_other_tab, stroke, tally,
  text_of,
}
import ./rules/samples { empty, one_stone, shared }
import ./rules/spelling
import ./rules/starter

with test_tabs

test "keeping a shared garden asks first, and can be canceled or undone" {
  set_time_limit(120s)
  tab = arrive(address: link_to(shared), saved: one_stone)
  tab.click("Keep this instead")
  expect is_asking(tab) and tab.has_text(css("dialog"), "Your own garden will be replaced.")
  expect tab.texts(css("dialog button")) == ["Cancel", "Replace it"] and tab.is_focused("Cancel")
  tab.click("Cancel")
  expect not is_asking(tab) and tab.is_visible("Back to mine")
  expect tab.address() == link_to(shared) and has_saved(tab, one_stone)
  tab.click("Keep this instead")
  tab.click("Replace it")
  expect tally(tab) == "2 stones, 2 islands" and tab.address() == "/" and has_saved(tab, shared)
  tab.click("Undo")
  expect tally(tab) == "1 stone, 1 island" and has_saved(tab, one_stone)
}

test "starting over asks first, and Escape leaves the garden as it was" {
  set_time_limit(120s)
  tab = arrive(saved: one_stone)
  tab.click("Start over")
  expect is_asking(tab) and tab.is_focused("Cancel")
  tab.press("escape")
  expect not is_asking(tab) and tally(tab) == "1 stone, 1 island" and has_saved(tab, one_stone)
  expect tab.is_disabled("Undo")
  tab.click("Start over")
  tab.click("Replace it")
  expect tally(tab) == "0 stones, 0 islands" and has_saved(tab, empty)
  tab.click("Undo")
  expect has_saved(tab, one_stone)
}

test "starting over doesn't ask a new player, or in a shared garden" {
  set_time_limit(120s)
  tab = arrive()
  tab.click("Start over")
  expect not is_asking(tab) and tally(tab) == "0 stones, 0 islands"
  save_from_other_tab(tab, one_stone)
  tab.visit(link_to(shared))
  tab.click("Start over")
  expect not is_asking(tab) and tally(tab) == "0 stones, 0 islands" and has_saved(tab, one_stone)
}

fn try_shortcuts(tab: BrowserTab) {
  for key in ["1", "r", "s", "ctrl+z", "ctrl+shift+z"] {
    tab.press(key)
    expect is_asking(tab) and has_saved(tab, one_stone)
  }
}

test "the shortcuts do nothing while it asks, wherever the focus has gone" {
  set_time_limit(120s)
  tab = arrive_at_empty()
  stroke(tab, "Tall", [(12, 11)])
  stroke(tab, "Tall", [(4, 4)])
  tab.click("Undo")

  // A notice is the one thing outside the dialog that can still take the focus.
  stroke(tab, "Tall", [(19, 0)])
  tab.click(css("#seat-left"))
  tab.click("Start over")
  try_shortcuts(tab)
  tab.focus(css(".toast button"))
  try_shortcuts(tab)
  tab.click(css(".toast button"))
  try_shortcuts(tab)
  tab.click(css("dialog p"))
  try_shortcuts(tab)

  // This is a press outside the dialog.
  tab.point_at(css("dialog"), -40.0, -40.0)
  tab.pointer_down()
  tab.pointer_up()
  try_shortcuts(tab)
  tab.press("escape")
  expect text_of(tab, ".tool[aria-pressed=true]") == "Tall" and tab.is_visible("Rake")
  expect not is_asking(tab) and tab.attribute(css("#seat-left"), "aria-pressed") == "true"
  tab.press("ctrl+z")
  expect tally(tab) == "0 stones, 0 islands"
}

test "it asks about a garden that the browser couldn't save" {
  set_time_limit(120s)
  is_keeping = each(false, true)
  tab = arrive(address: link_to(shared), saved: empty)
  tab.click("Back to mine")
  tab.set_storage_full(true)
  stroke(tab, "Tall", [(12, 11)])
  if is_keeping { tab.back() }
  tab.click(if is_keeping { "Keep this instead" } else { "Start over" })
  expect is_asking(tab)
}

test "if another tab changes the garden while it asks, Undo brings back that change" {
  set_time_limit(120s)
  tab = arrive(address: link_to(shared), saved: one_stone)
  tab.click("Keep this instead")
  other = arrive()
  stroke(other, "Low", [(0, 4)])
  wait(1s)
  tab.click("Replace it")
  expect has_saved(tab, shared)
  tab.click("Undo")
  expect has_saved(tab, "{one_stone}-L100")
}

test "going back while it asks replaces nothing" {
  set_time_limit(120s)
  tab = arrive(address: link_to(shared), saved: one_stone)
  tab.click("Back to mine")
  tab.click("Start over")
  tab.back()
  expect not is_asking(tab) and tally(tab) == "2 stones, 2 islands" and has_saved(tab, one_stone)
}

// Gardens that a player may have, and whether they'd miss each one if it were emptied, or replaced
// by the shared garden. The order in which the stones were set doesn't show.
fn own_gardens() -> List<(Text, Bool, Bool)> {
  first = spelling.spell(starter.garden())
  [
    (empty, false, false),
    (first, false, false),
    (first.replace("-M130", "") + "-M130", false, false),
    (first.replace("-M130", ""), true, true),
    (first + "-L0", true, true),
    ("g19-s1-g379-m1", true, true),
    ("g19-s2-g379", true, true),
    (shared, true, false),
    ("{empty}-L43-M364", true, false),
    ("{empty}-M364", true, true),
    ("{empty}-M364-T43", true, true),
    // Its moss is hidden under a stone.
    ("g19-s1-g23-m1-g356-M364-L43", true, true),
  ]
}

test "either button asks just when something of the player's would be lost" {
  set_time_limit(240s)
  is_keeping = each(false, true)
  (button, address, replacement) = if is_keeping {
    ("Keep this instead", link_to(shared), shared)
  } else {
    ("Start over", "/", empty)
  }

  for (own, is_lost_by_emptying, is_lost_by_keeping) in own_gardens() {
    tab = arrive(address: address, saved: own)
    tab.click(button)
    expect is_asking(tab) == if is_keeping { is_lost_by_keeping } else { is_lost_by_emptying }
    if is_asking(tab) {
      expect has_saved(tab, own)
      tab.click("Replace it")
    }

    expect has_saved(tab, replacement) and tab.address() == "/"
    tab.close()
  }
}
