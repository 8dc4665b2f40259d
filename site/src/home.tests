// Saving the player's own garden, other tabs, and a saved garden that can't be read.
import test_tabs { BrowserTab, css, wait }
import ./player {
  arrive, arrive_at_empty, has_saved, link_to, point, save_from_other_tab, stroke, tally,
}
import ./rules/samples { empty, one_stone, shared }

with test_tabs

test "the garden is still there after a reload, without a gesture that was left unfinished" {
  set_time_limit(120s)
  tab = arrive_at_empty()
  stroke(tab, "Tall", [(12, 11)])
  point(tab, 4, 4)
  tab.pointer_down()
  tab.reload()
  expect tally(tab) == "1 stone, 1 island"
}

test "a wide stone that's dragged at a wall stops short of it, and is there after a reload" {
  set_time_limit(120s)
  tab = arrive_at_empty()
  stroke(tab, "Flat", [(5, 8), (1, 8), (0, 8)])
  tab.reload()
  expect tally(tab) == "1 stone, 1 island"
  expect has_saved(tab, "{empty}-F201")
}

test "if the browser can't save, the garden stays, and is saved by the next change that can be" {
  set_time_limit(120s)
  tab = arrive_at_empty()
  tab.set_storage_full(true)
  stroke(tab, "Tall", [(12, 11)])
  expect tally(tab) == "1 stone, 1 island" and has_saved(tab, empty)
  expect tab.has_text(css("body"), "Your changes couldn't be saved on this device.")
  tab.set_storage_full(false)
  stroke(tab, "Low", [(0, 4)])
  expect has_saved(tab, "{one_stone}-L100")
}

test "a change in another tab shows here, and can't be undone from here" {
  set_time_limit(120s)
  tab = arrive_at_empty()
  save_from_other_tab(tab, "g400-T287")
  wait(1s)
  expect tally(tab) == "1 stone, 1 island" and tab.is_disabled("Undo")
  save_from_other_tab(tab, "nonsense")
  tab.reload()
  expect tally(tab) == "7 stones, 5 islands" and has_saved(tab, "nonsense")
}

test "two open tabs build on each other's changes, and both show what's granted" {
  set_time_limit(120s)
  first = arrive_at_empty()
  second = arrive(address: link_to("g400-M364-L43-L166-L265"))
  second.click("Keep this instead")
  stroke(first, "Low", [(2, 4)])
  stroke(second, "Low", [(2, 10)])
  wait(1s)
  for tab in [first, second] {
    expect tally(tab) == "6 stones, 6 islands" and tab.count(css(".granted")) == 1
  }
}

test "a saved garden that can't be read is set aside, and not written over" {
  set_time_limit(120s)
  tab = arrive()
  save_from_other_tab(tab, "g400-T287-X12")
  tab.reload()
  stroke(tab, "Low", [(4, 13)])
  expect tab.stored(:local, "garden.unread") == `"g400-T287-X12"`
  tab.reload()
  expect tally(tab) == "8 stones, 6 islands"
}

const unread_warning = "Your saved garden couldn't be read, so this is a new one."

test "a saved garden that can't be read gets a warning, until a new one is saved" {
  set_time_limit(120s)
  tab = arrive()
  expect not tab.is_visible(unread_warning)
  tab.store(:local, "garden", `"g400-T287-X12"`, is_heard: false)
  tab.reload()
  expect tab.is_visible(unread_warning) and tally(tab) == "7 stones, 5 islands"
  expect tab.attribute(css(".toast"), "data-kind") == "warning"
  stroke(tab, "Low", [(4, 13)])
  tab.reload()
  expect not tab.is_visible(unread_warning) and tally(tab) == "8 stones, 6 islands"
}

// The ways in which the page comes to open the player's own garden.
type Opening = arrival | damaged_link | back_to_mine | forward | keep | other_tab

fn open_own(opening: Opening, garden: Str) -> BrowserTab {
  address = match opening {
    :arrival | :other_tab => "/"
    :damaged_link => "/?garden=g12"
    :back_to_mine | :forward | :keep => link_to(shared)
  }

  tab = arrive(address: address, saved: if opening == :other_tab { none } else { garden })

  // A friend's garden isn't a new one of the player's.
  if tab.address() == link_to(shared) { expect not tab.is_visible(unread_warning) }
  match opening {
    :arrival | :damaged_link => {}
    :back_to_mine => tab.click("Back to mine")
    :keep => tab.click("Keep this instead")
    :other_tab => save_from_other_tab(tab, garden)
    :forward => {
      tab.click("Back to mine")
      tab.back()
      wait(10s)
      expect not tab.is_visible(unread_warning)
      tab.forward()
    }
  }

  tab
}

test "however the player's garden is opened, they're warned just if it can't be read" {
  set_time_limit(120s)
  (garden, is_readable) = each(("g400", true), ("g400-T287-X12", false))
  tab = open_own(each(Opening.all), garden)
  expect tab.count(css(".toast"), showing: unread_warning) == if is_readable { 0 } else { 1 }
}
