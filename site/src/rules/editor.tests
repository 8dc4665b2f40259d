import ./garden { Refusal }
import ./grid { cell_at }
import ./samples { garden_of }

fn Editor.drag(edit self, tool: Tool, cells: [(Int, Int)]) {
  @begin(tool, cell_at(cells[0].0, cells[0].1))
  for (column, row) in cells[1..] { @move_to(cell_at(column, row)) }
}

test "a quick stroke of moss leaves no gaps, and is one step to undo" {
  var editor = Editor(Garden())
  editor.drag(:lay(:moss), [(2, 4), (9, 4)])
  editor.finish()
  expect editor.garden.covers.count(it => it == :moss) == 8
  editor.undo()
  expect editor.garden == Garden() and not editor.can_undo()
  editor.redo()
  expect editor.garden.covers.count(it => it == :moss) == 8
}

test "a carried stone keeps its shape, and stops short of another" {
  var editor = Editor(garden_of([(:tall, 3, 4), (:flat, 9, 4)]))
  editor.drag(:set(:low), [(3, 4), (7, 4), (8, 4)])
  expect editor.garden == garden_of([(:tall, 7, 4), (:flat, 9, 4)])
}

test "a stone that's put back where it was leaves nothing to undo" {
  var editor = Editor(garden_of([(:tall, 3, 4), (:flat, 9, 4)]))
  editor.drag(:set(:low), [(3, 4), (5, 9), (3, 4)])
  editor.finish()
  expect not editor.can_undo()
}

test "a stone that's refused starts no gesture" {
  var editor = Editor(Garden())
  expect editor.begin(:set(:flat), 0) fails Refusal.against_wall
  expect not editor.is_busy() and editor.garden == Garden()
}

test "clearing takes the stone, and then the moss that was under it" {
  var editor = Editor(Garden())
  editor.drag(:lay(:moss), [(3, 4)])
  editor.drag(:set(:low), [(3, 4)])
  editor.drag(:lay(:gravel), [(3, 4), (3, 4)])
  expect editor.garden.shows(cell_at(3, 4), :moss)
  editor.drag(:lay(:gravel), [(3, 4)])
  expect editor.garden == Garden()
}

test "clearing across a wide stone leaves the moss that was under it" {
  var editor = Editor(Garden())
  editor.drag(:lay(:moss), [(9, 8), (11, 8)])
  mossy = copy editor.garden
  editor.drag(:set(:flat), [(10, 8)])
  editor.drag(:lay(:gravel), [(7, 8), (13, 8)])
  expect editor.garden == mossy
}

test "a stroke of moss or slabs leaves a stone standing" {
  for cover in [Cover.moss, Cover.slab] {
    var editor = Editor(garden_of([(:tall, 5, 4)]))
    editor.drag(:lay(cover), [(3, 4), (7, 4)])
    expect editor.garden.stones == garden_of([(:tall, 5, 4)]).stones
    expect editor.garden.shows(cell_at(6, 4), cover)
  }
}

// The cells are few, so that the moves often run into each other.
type Near = Int where 0 <= it < 12
type Move = begin(Tool, Near) | move_to(Near) | finish | cancel | undo | redo | start_over

fn cell_of(near: Near) -> Cell { cell_at(17 + near % 4, near / 4) }

fn Editor.make(edit self, move: Move) {
  match move {
    :begin(tool, near) => @begin(tool, cell_of(near)) catch _ {}
    :move_to(near) => @move_to(cell_of(near))
    :finish => @finish()
    :cancel => @cancel()
    :undo => @undo()
    :redo => @redo()
    :start_over => @start_over(Garden())
  }
}

test "whatever is done, it can all be undone" (moves: List<Move>) {
  first = garden_of([(:low, 18, 2)])
  var editor = Editor(first)
  for move in moves { editor.make(move) }
  while editor.is_busy() or editor.can_undo() { editor.undo() }
  expect editor.garden == first
}

test "undo and redo agree with a plain list of gardens" (moves: List<Move>) {
  var editor = Editor(garden_of([(:low, 18, 2)]))
  var gardens: List<Garden> = [editor.garden]
  var at = 0
  for move in moves {
    was_busy = editor.is_busy()
    var kept = List<Garden>()
    if move is :begin(_, _) | :finish | :start_over { kept.push(editor.garden) }
    if move is :start_over { kept.push(Garden()) }
    for garden in kept {
      if garden == gardens[at] { continue }
      gardens.truncate(at + 1)
      gardens.push(garden)
      at += 1
    }

    if move is :undo and not was_busy and at > 0 { at -= 1 }
    if move is :redo and at < gardens.size - 1 { at += 1 }
    editor.make(move)
    expect editor.can_undo() == (at > 0) and editor.can_redo() == (at < gardens.size - 1)
    expect editor.is_busy() or editor.garden == gardens[at]
  }
}
