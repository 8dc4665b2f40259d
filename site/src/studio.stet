// The garden that's being arranged.
import json
import router
import storage
import widgets/dialog
import widgets/toasts
import ./rules/editor { Editor, Tool }
import ./rules/garden { Garden }
import ./rules/grid { Cell }
import ./rules/requests
import ./rules/spelling
import ./rules/starter

live saved =
  storage.slot("garden", "", from_text: readable_spelling, on.outside_change: follow_other_tab())

// During a visit, the player's own garden waits here with its Undo and Redo.
var left_at_home: Editor? = linked_garden().map(_ => Editor(own_garden()))

// While the player is visiting a garden from a link, it's saved in the address and not over their
// own.
pub live is_visiting = @left_at_home is not none
pub var editor = Editor(garden_to_open())
pub live current = @editor.garden
pub live survey = requests.survey(@current)

// Between gestures, a reload would bring back just the garden that's shown.
tested claim if not @editor.is_busy() { @current == garden_to_open() }

// The garden that they'll come home to is the one that's saved.
tested claim if @left_at_home is some(own) { not own.is_busy() and own.garden == own_garden() }

pub fn begin(tool: Tool, cell: Cell) {
  finish()
  @editor.begin(tool, cell) catch refusal { toasts.show(refusal.message) }
}

pub fn move_to(cell: Cell) { @editor.move_to(cell) }

pub fn finish() {
  @editor.finish()
  save()
}

pub fn cancel() { @editor.cancel() }

pub fn undo() {
  @editor.undo()
  save()
}

pub fn redo() {
  @editor.redo()
  save()
}

pub fn start_over() {
  if not @is_visiting { return replace_own(Garden()) }
  @editor.start_over(Garden())
  save()
}

// This ends any visit. It asks first, unless nothing of the player's would be lost.
action replace_own(replacement: Garden) {
  skip if running

  own = if @is_visiting { own_garden() } else { @current }
  if not [Garden(), starter.garden(), replacement].any(other => own.is_same_as(other)) {
    is_agreed = await dialog.confirm(
      "Replace your garden?",
      detail: "Your own garden will be replaced. Undo can bring it back, until you reload or change your garden in another tab.",
      accept: "Replace it",
      is_destructive: true,
    )

    if not is_agreed { return }
  }

  if @is_visiting { go_home() }
  @editor.start_over(replacement)
  save()
}

// The slot keeps a copy of whatever this refuses, before it saves over it.
fn readable_spelling(stored: Str) -> Text? {
  text = try json.try_decode<Text>(stored)
  if spelling.read(text) is none { none } else { text }
}

fn own_garden() -> Garden { spelling.read(@saved.value) else starter.garden() }
fn linked_garden() -> Garden? { spelling.read(try router.query("garden")) }
fn garden_to_open() -> Garden { linked_garden() else own_garden() }

fn save() {
  if @current == garden_to_open() { return }
  text = spelling.spell(@current)
  if @is_visiting { router.replace("/?garden={text}") } else { @saved.set(text) }
}

// The browser's Back and Forward go between a visit and the player's own garden.
task follow_address {
  restart on router.url

  if router.arrival != :back_forward { return }
  if linked_garden() is some(garden) { begin_visit(garden) } else { end_visit() }
  warn_if_unread()
}

fn begin_visit(garden: Garden) {
  @editor.cancel()
  left = replace(edit @editor, Editor(garden))
  if not @is_visiting { @left_at_home = left }
}

fn end_visit() {
  if @left_at_home.take() is some(own) { @editor = own }
}

// The history is dropped, or Undo here would erase the other tab's work.
fn follow_other_tab() {
  own = Editor(own_garden())
  if @is_visiting { @left_at_home = own } else { @editor = own }
}

task report_unread_garden {
  restart on @saved.is_unreadable

  warn_if_unread()
}

// A visitor is told once they leave the shared garden.
fn warn_if_unread() {
  if @saved.is_unreadable and not @is_visiting {
    toasts.show("Your saved garden couldn't be read, so this is a new one.", kind: :warning)
  }
}

task report_damaged_link {
  if router.query("garden") is not none and not @is_visiting {
    toasts.show("That link is damaged, so this is your own garden.", kind: :warning)
  }
}

pub fn go_home() {
  end_visit()
  router.step("/")
  warn_if_unread()
}

pub fn keep_visited() { replace_own(@current) }
