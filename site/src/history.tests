// Undo and Redo, as the player goes between their own garden and a shared one.
import random
import test_tabs { BrowserTab, wait }
import ./player {
  arrive, has_saved, is_asking, link_to, point, save_from_other_tab, stroke, tally, text_of,
}
import ./rules/samples { empty, one_stone, shared }

with test_tabs

fn follow_link() -> BrowserTab {
  tab = arrive(address: link_to(shared), saved: one_stone)
  tab.type("Steps taken", "0")
  tab
}

fn is_visiting(tab: BrowserTab) -> Bool { tab.is_visible("Back to mine") }

test "a garden that a shared one replaced can be brought back after Back and Forward" {
  set_time_limit(120s)
  tab = follow_link()
  tab.click("Keep this instead")
  tab.click("Replace it")
  tab.back()
  expect is_visiting(tab) and tab.is_disabled("Undo")
  tab.click("Back to mine")
  expect tally(tab) == "2 stones, 2 islands" and tab.is_enabled("Undo")
  tab.click("Undo")
  expect tally(tab) == "1 stone, 1 island" and has_saved(tab, one_stone)
  tab.back()
  tab.forward()
  tab.click("Redo")
  expect has_saved(tab, shared)
}

test "on a visit, Undo stops at the visit's start, and it's there for Start over on returning" {
  set_time_limit(120s)
  tab = follow_link()
  for button in ["Back to mine", "Start over", "Replace it"] { tab.click(button) }
  tab.back()
  stroke(tab, "Low", [(4, 10)])
  expect tally(tab) == "3 stones, 3 islands"
  tab.click("Undo")
  expect tab.is_disabled("Undo")
  tab.press("ctrl+z")
  expect tally(tab) == "2 stones, 2 islands" and has_saved(tab, empty)
  tab.forward()
  expect tally(tab) == "0 stones, 0 islands" and tab.is_enabled("Undo")
  tab.click("Undo")
  expect has_saved(tab, one_stone)
}

test "keeping a shared garden is one more step, after those from before the visit" {
  set_time_limit(120s)
  tab = follow_link()
  tab.click("Back to mine")
  stroke(tab, "Low", [(0, 4)])
  tab.back()
  tab.click("Keep this instead")
  tab.click("Replace it")
  tab.click("Undo")
  expect has_saved(tab, "{one_stone}-L100") and tab.is_enabled("Undo")
  tab.click("Undo")
  expect has_saved(tab, one_stone)
}

test "another tab's save ends Undo and Redo even during a visit, as the dialog says" {
  set_time_limit(120s)
  tab = follow_link()
  tab.click("Keep this instead")
  expect text_of(tab, "dialog p")
    == "Your own garden will be replaced. Undo can bring it back, until you reload or change your garden in another tab."
  tab.click("Replace it")
  tab.back()
  save_from_other_tab(tab, "{empty}-L100")
  wait(1s)
  tab.click("Back to mine")
  expect tally(tab) == "1 stone, 1 island" and has_saved(tab, "{empty}-L100")
  expect tab.is_disabled("Undo") and tab.is_disabled("Redo")
}

test "a stone that's in the hand as a visit begins is put back, and leaves Undo as it was" {
  set_time_limit(120s)
  tab = follow_link()
  tab.click("Back to mine")
  stroke(tab, "Low", [(0, 4)])
  point(tab, 12, 11)
  for key in ["enter", "left"] { tab.press(key) }
  tab.back()
  tab.forward()
  tab.click("Moss")
  expect has_saved(tab, "{one_stone}-L100") and tab.is_enabled("Undo")
  tab.click("Undo")
  expect has_saved(tab, one_stone)
}

// A slow model, from the ticket's words. A garden is the text that would be saved for it.
data Timeline { gardens: List<Text>, at: Int = 0 }

fn Timeline.new(garden: Str) -> Timeline { Timeline { gardens: [garden] } }
fn Timeline.now(self) -> Text { @gardens[@at] }

fn Timeline.add(edit self, garden: Str) {
  if garden == @now() { return }
  @gardens.truncate(@at + 1)
  @gardens.push(garden)
  @at += 1
}

// `addresses` is the browser's own history, and `visit` only counts while the address is a link.
data Model { own: Timeline, visit: Timeline, addresses: Timeline }

fn Model.linked(self) -> Text? { try @addresses.now().strip_prefix("/?garden=") }

fn Model.shown(self) -> edit Timeline {
  if @linked() is none { @own } else { @visit }
}

type Move =
  | set_stone
  | undo
  | redo
  | start_over
  | keep
  | go_home
  | back
  | forward
  | reload
  | other_tab

fn Model.allows(self, move: Move) -> Bool {
  match move {
    :keep | :go_home => @linked() is not none
    :back => @addresses.at > 0
    :forward => @addresses.at < @addresses.gardens.size - 1
    else => true
  }
}

// A column of the sixth row where this garden has room for a stone.
fn free_column(garden: Str) -> Int {
  List.filled_by(13, i => 2 * i).first_where(column => not garden.contains("-L{125 + column}"))
    else panic("a walk sets fewer than thirteen stones")
}

fn with_another_stone(garden: Str) -> Text { "{garden}-L{125 + free_column(garden)}" }

fn Model.make(edit self, move: Move) {
  match move {
    :set_stone => @shown().add(with_another_stone(@shown().now()))
    :undo => @shown().at = max(@shown().at - 1, 0)
    :redo => @shown().at = min(@shown().at + 1, @shown().gardens.size - 1)
    :start_over => @shown().add(empty)
    :keep => @own.add(@visit.now())
    :go_home => {}
    :back => @addresses.at -= 1
    :forward => @addresses.at += 1
    :reload => @own = Timeline(@own.now())
    :other_tab => @own = Timeline(with_another_stone(@own.now()))
  }

  if move is :keep | :go_home { @addresses.add("/") }
  linked = @linked() else return
  if move is :back | :forward | :reload { @visit = Timeline(linked) }
  @addresses.gardens[@addresses.at] = link_to(@visit.now())
}

fn make_on_page(tab: BrowserTab, move: Move, before: Model) {
  match move {
    :set_stone => stroke(tab, "Low", [(free_column(before.shown().now()), 5)])
    :undo => tab.press("ctrl+z")
    :redo => tab.press("ctrl+shift+z")
    :start_over => tab.click("Start over")
    :keep => tab.click("Keep this instead")
    :go_home => tab.click("Back to mine")
    :back => tab.back()
    :forward => tab.forward()
    :reload => tab.reload()
    :other_tab => save_from_other_tab(tab, with_another_stone(before.own.now()))
  }

  if is_asking(tab) { tab.click("Replace it") }
  wait(500ms)
}

// A reload and another tab's save are rare, so that there's time for steps to pile up.
const moves: List<Move> =
  Move.all.flat_map(move => List.filled(if move is :reload | :other_tab { 1 } else { 4 }, move))

test "wherever the player goes, each garden's Undo and Redo agree with a plain list of its own" {
  set_time_limit(240s)
  var rng = random.new(each(1, 2, 3))
  tab = follow_link()
  var model = Model {
    own: Timeline(one_stone),
    visit: Timeline(shared),
    addresses: Timeline(tab.address()),
  }

  for _ in 0..120 {
    move = moves[rng.below(moves.size)]
    if not model.allows(move) { continue }
    make_on_page(tab, move, model)
    model.make(move)
    shown = model.shown()
    expect has_saved(tab, model.own.now()) and tab.address() == model.addresses.now()
    expect is_visiting(tab) == (model.linked() is not none)
    expect tab.is_enabled("Undo") == (shown.at > 0)
    expect tab.is_enabled("Redo") == (shown.at < shown.gardens.size - 1)
  }
}
