// The player's own garden, which is saved in the browser. It waits here during a visit, with its
// Undo and Redo.
import json
import storage
import widgets/toasts
import ./rules/editor { Editor }
import ./rules/garden { Garden }
import ./rules/spelling
import ./rules/starter

live saved =
  storage.slot("garden", "", from_text: readable_spelling, on.outside_change: follow_other_tab())

pub var editor = Editor(saved_garden())
pub live is_unreadable = @saved.is_unreadable

// The slot keeps a copy of whatever this refuses, before it saves over it.
fn readable_spelling(stored: Str) -> Text? {
  text = try json.try_decode<Text>(stored)
  if spelling.read(text) is none { none } else { text }
}

pub fn saved_garden() -> Garden { spelling.read(@saved.value) else starter.garden() }

// The garden is saved once no gesture is under way.
pub fn change(make: fn(edit Editor)) {
  make(edit @editor)
  if @editor.is_busy() or @editor.garden == saved_garden() { return }
  @saved.set(spelling.spell(@editor.garden))
}

// The history is dropped, or Undo here would erase the other tab's work.
fn follow_other_tab() { @editor = Editor(saved_garden()) }

pub fn warn_if_unreadable() {
  if @is_unreadable {
    toasts.show("Your saved garden couldn't be read, so this is a new one.", kind: :warning)
  }
}
