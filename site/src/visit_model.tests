// A slow model of Undo and Redo, as the player goes between their own garden and a shared one.
import random
import test_tabs { BrowserTab, wait }
import ./player {
  follow_link, has_saved, is_asking, is_visiting, link_to, save_from_other_tab, stroke,
}
import ./rules/samples { empty, one_stone, shared }

with test_tabs

// Somewhere in a list that can be gone through both ways. An entry is an address, or the text that
// would be saved for a garden.
data Timeline { entries: List<Text>, at: Int = 0 }

fn Timeline.new(first: Str) -> Timeline { Timeline { entries: [first] } }
fn Timeline.now(self) -> Text { @entries[@at] }

fn Timeline.add(edit self, entry: Str) {
  if entry == @now() { return }
  @entries.truncate(@at + 1)
  @entries.push(entry)
  @at += 1
}

// `addresses` is the browser's own history, and `visit` only counts while the address is a link.
data Model { own: Timeline, visit: Timeline, addresses: Timeline }

fn Model.linked(self) -> Text? { try @addresses.now().strip_prefix("/?garden=") }

fn Model.shown(self) -> edit Timeline {
  if @linked() is none { @own } else { @visit }
}

type Move =
  | set_stone
  | undo
  | redo
  | start_over
  | keep
  | go_home
  | back
  | forward
  | reload
  | other_tab

fn Model.allows(self, move: Move) -> Bool {
  match move {
    :keep | :go_home => @linked() is not none
    :back => @addresses.at > 0
    :forward => @addresses.at < @addresses.entries.size - 1
    else => true
  }
}

// A column of the sixth row where this garden has room for a stone.
fn free_column(garden: Str) -> Int {
  List.filled_by(13, i => 2 * i).first_where(column => not garden.contains("-L{125 + column}"))
    else panic("a walk sets fewer than thirteen stones")
}

fn with_another_stone(garden: Str) -> Text { "{garden}-L{125 + free_column(garden)}" }

fn Model.make(edit self, move: Move) {
  match move {
    :set_stone => @shown().add(with_another_stone(@shown().now()))
    :undo => @shown().at = max(@shown().at - 1, 0)
    :redo => @shown().at = min(@shown().at + 1, @shown().entries.size - 1)
    :start_over => @shown().add(empty)
    :keep => @own.add(@visit.now())
    :go_home => {}
    :back => @addresses.at -= 1
    :forward => @addresses.at += 1
    :reload => @own = Timeline(@own.now())
    :other_tab => @own = Timeline(with_another_stone(@own.now()))
  }

  if move is :keep | :go_home { @addresses.add("/") }
  linked = @linked() else return
  if move is :back | :forward | :reload { @visit = Timeline(linked) }
  @addresses.entries[@addresses.at] = link_to(@visit.now())
}

fn make_on_page(tab: BrowserTab, move: Move, before: Model) {
  match move {
    :set_stone => stroke(tab, "Low", [(free_column(before.shown().now()), 5)])
    :undo => tab.press("ctrl+z")
    :redo => tab.press("ctrl+shift+z")
    :start_over => tab.click("Start over")
    :keep => tab.click("Keep this instead")
    :go_home => tab.click("Back to mine")
    :back => tab.back()
    :forward => tab.forward()
    :reload => tab.reload()
    :other_tab => save_from_other_tab(tab, with_another_stone(before.own.now()))
  }

  if is_asking(tab) { tab.click("Replace it") }
  wait(500ms)
}

// A reload and another tab's save are rare, so that there's time for steps to pile up.
const moves: List<Move> =
  Move.all.flat_map(move => List.filled(if move is :reload | :other_tab { 1 } else { 4 }, move))

test "wherever the player goes, each garden's Undo and Redo agree with a plain list of its own" {
  set_time_limit(240s)
  var rng = random.new(each(1, 2, 3))
  tab = follow_link()
  var model = Model {
    own: Timeline(one_stone),
    visit: Timeline(shared),
    addresses: Timeline(tab.address()),
  }

  for _ in 0..120 {
    move = moves[rng.below(moves.size)]
    if not model.allows(move) { continue }
    make_on_page(tab, move, model)
    model.make(move)
    shown = model.shown()
    expect has_saved(tab, model.own.now()) and tab.address() == model.addresses.now()
    expect is_visiting(tab) == (model.linked() is not none)
    expect tab.is_enabled("Undo") == (shown.at > 0)
    expect tab.is_enabled("Redo") == (shown.at < shown.entries.size - 1)
  }
}
