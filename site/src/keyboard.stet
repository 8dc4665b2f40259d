// The page's shortcuts, and the keys that work on the courtyard while it has the focus.
import widgets/shortcuts { Command }
import ./hand { Choice }
import ./rules/grid { Cell }
import ./seats
import ./studio
import ./toolbar
import ./work

pub type Shortcut = choose(Choice) | rake | next_seat | escape | undo | redo

pub live commands: List<Command<Shortcut>> = tool_commands() + [
  Command { id: :rake, label: "Rake, or pause", keys: "r" },
  Command { id: :next_seat, label: "Sit in the next seat", keys: "s" },
  Command { id: :escape, label: "Put back, or stand up", keys: "escape" },
  Command { id: :undo, label: "Undo", keys: "mod+z" },
  Command { id: :redo, label: "Redo", keys: "mod+shift+z" },
]

var listener = shortcuts.Listener()

fn tool_commands() -> List<Command<Shortcut>> {
  List.filled_by(toolbar.choices.size, i => {
    choice = toolbar.choices[i]
    Command { id: Shortcut.choose(choice), label: toolbar.title_of(choice), keys: "{i + 1}" }
  })
}

pub fn press_shortcut(event: KeyEvent) {
  match @listener.press(event, @commands) else return {
    :choose(choice) => hand.choose(choice)
    :rake => work.start_or_pause()
    :next_seat => seats.sit_in_next()
    :escape => if studio.editor.is_busy() { studio.cancel() } else { seats.stand_up() }
    :undo => studio.undo()
    :redo => studio.redo()
  }
}

pub fn press_on_courtyard(event: KeyEvent) {
  if seats.taken is not none or event.ctrl or event.alt or event.meta { return }
  match event.key {
    "ArrowLeft" => move_cursor(-1, 0)
    "ArrowRight" => move_cursor(1, 0)
    "ArrowUp" => move_cursor(0, -1)
    "ArrowDown" => move_cursor(0, 1)
    "Enter" | " " => if not event.repeat { use_tool() }
    else => return
  }

  event.prevent_default()
}

// The first key only shows the cursor, in the middle of the courtyard.
fn move_cursor(across: Int, down: Int) {
  cell = hand.cursor else return hand.point_at(grid.cell_at(grid.columns / 2, grid.rows / 2))
  hand.point_at(grid.cell_at(grid.column_of(cell) + across, grid.row_of(cell) + down))
}

// A stone that's already there is carried until the next press. Anything else is done at once.
action use_tool() {
  queue if running

  if studio.editor.is_busy() { return studio.finish() }
  cell = hand.cursor else return move_cursor(0, 0)
  :arrange(tool) = hand.choice else return work.call_to(cell)
  picks_up = tool is :set(_) and studio.current.stone_on(cell) is not none
  hand.begin(tool, cell)
  if picks_up { return }

  // A task would miss a gesture that ended in the event that began it, so the gardener wouldn't
  // stop, and the stone wouldn't knock. This wait is over before the browser takes any more input.
  await next_draw()
  studio.finish()
}

// What's at a cell, for someone who can't see it.
pub fn describe(cell: Cell) -> Text {
  garden = studio.current
  stone = garden.stone_on(cell).map(index => "{garden.stones[index].shape.name} stone")
  "Row {grid.row_of(cell) + 1}, column {grid.column_of(cell) + 1}: {stone else garden.covers[cell].name}"
}
