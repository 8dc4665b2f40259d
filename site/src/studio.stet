// The garden that's being arranged, which is a shared one during a visit and otherwise the
// player's own.
import widgets/toasts
import ./home
import ./rules/editor { Editor, Tool }
import ./rules/grid { Cell }
import ./rules/requests
import ./visit

pub live editor = visit.editor else home.editor
pub live current = @editor.garden
pub live survey = requests.survey(@current)

// Between gestures, a reload would bring back just the garden that's shown.
tested claim if not @editor.is_busy() {
  @current == (visit.linked_garden() else home.saved_garden())
}

fn change(make: fn(edit Editor)) {
  if visit.is_under_way { visit.change(make) } else { home.change(make) }
}

pub fn begin(tool: Tool, cell: Cell) {
  finish()
  change(it => it.begin(tool, cell) catch refusal { toasts.show(refusal.message) })
}

pub fn move_to(cell: Cell) {
  if @editor.is_busy() { change(it => it.move_to(cell)) }
}

pub fn finish() { change(it => it.finish()) }
pub fn cancel() { change(it => it.cancel()) }
pub fn undo() { change(it => it.undo()) }
pub fn redo() { change(it => it.redo()) }
