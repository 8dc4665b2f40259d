import random
import ./garden { Cover }
import ./grid { cell_at, gate }
import ./model
import ./samples { Change, garden_after }
import ./spelling

test "the gardener moves smoothly from the gate and back to it" {
  raking = Raking.of(Garden())
  var last = grid.center_of(grid.gate)
  for quarter in -4..4 * raking.steps.size + 4 {
    position = raking.position_at(F64(quarter) / 4.0)
    expect (position - last).length() < 12.6
    last = position
  }

  expect last == grid.center_of(grid.gate)
  expect raking.raked_after(0) == 0 and raking.raked_after(raking.steps.size) == 399
}

// How many cells are spoiled or cut off, how many more his way takes, and how many are kept.
fn losses(before: Str, after: Str) -> (Int, Int, Int) {
  done = Raking.of(spelling.read(before) else panic("it's a garden"))
  garden = spelling.read(after) else panic("it's a garden")
  spared = done.spared_by(garden, done.steps.size)
  kept = done.after_change(garden, done.steps.size, gate).kept
  still_gravel = done.finished_after(done.steps.size).count(cell => garden.shows(cell, :gravel))
  (still_gravel - spared.size, spared.size - kept.size, kept.size)
}

test losses {
  "g19-s1-g380", "g19-s1-g380-L257"                      => (36, 13, 349)
  "g19-s1-g12-s13-g355", "g19-s1-g12-s13-g355-L257"      => (36, 5, 344)
  "g19-s1-g281-m24-g75", "g19-s1-g281-m24-g75-L371"      => (22, 48, 304)
  "g19-s1-g237-m2-g141-L257", "g19-s1-g237-m2-g141-L258" => (0, 0, 397)
}

// Each change comes after he has taken some more steps.
type Interruptions = List<(u8, Change)> where it.size <= 8

test "however often he's interrupted, he agrees with the model" (interruptions: Interruptions) {
  set_time_limit(240s)
  var changes = List<Change>(), raking = Raking.of(Garden())
  var here: Cell = gate, finished = Set<Cell>()
  for (steps, change) in interruptions {
    taken = min(2 * Int(steps), raking.steps.size)
    follow(raking, taken, edit here, edit finished)
    changes.push(change)
    garden = garden_after(changes)
    spared = model.spared(raking.garden, garden, finished)
    raking = raking.after_change(garden, taken, raking.cell_at(F64(taken)))
    if not model.crossings(garden, spared).has(here) { here = gate }
    expect raking.start == here and model.could_keep(garden, spared, here, raking.kept)
    finished = copy raking.kept
  }

  follow(raking, raking.steps.size, edit here, edit finished)
  reached = model.crossings(raking.garden, finished).keys()
  expect here == gate
  expect finished.same_as(Set.of(reached.filter(cell => raking.garden.shows(cell, :gravel))))
}

// Each call comes after he has taken some more steps, or is halfway through the next.
data Call { change: Change?, steps: u8, is_midstride: Bool, pressed: Cell }
type Calls = List<Call> where it.size <= 6

test "however he's called between changes, he agrees with the model" (calls: Calls) {
  set_time_limit(240s)
  var changes = List<Change>(), raking = Raking.of(Garden()), taken = 0
  for call in calls {
    if call.change is some(change) {
      changes.push(change)
      raking = raking.after_change(garden_after(changes), taken, raking.cell_at(F64(taken)))
      taken = 0
      expect raking.marked.is_empty()
    }

    taken = min(taken + Int(call.steps), raking.steps.size)
    var here: Cell = raking.start, finished = copy raking.kept
    follow(raking, taken, edit here, edit finished)
    stood = raking.cell_at(F64(taken) + if call.is_midstride { 0.6 } else { 0.0 })
    marks = model.marks(raking.garden, finished, call.pressed)
    answer = raking.after_call(raking.garden.middle_of(call.pressed), taken, stood)
    expect (answer is none) == marks.is_empty()
    called = answer else continue
    expect called.garden == raking.garden and called.start == stood
    expect called.kept.same_as(finished) and called.marked.same_as(marks)
    expect model.is_prompt(called.garden, order_of(called), marks)
    here = stood
    follow(called, called.steps.size, edit here, edit finished)
    expect here == gate and finished.same_as(raking.finished_after(raking.steps.size))
    (raking, taken) = (called, 0)
  }
}

test "among narrow passages, marks often have to wait, and none waits longer than it must" {
  set_time_limit(120s)
  var rng = random.new(5), waits = 0
  for _ in 0..60 {
    raking = Raking.of(garden_after(List.filled_by(24, i => {
      from = rng.below(grid.cell_count)
      to = cell_at(grid.column_of(from) + rng.below(9) - 4, grid.row_of(from) + rng.below(9) - 4)
      Change.stroke(if i % 4 == 0 { Cover.slab } else { Cover.moss }, from, to)
    })))

    for _ in 0..5 {
      taken = rng.below(raking.steps.size + 1)
      called = raking.after_call(rng.below(grid.cell_count), taken, raking.cell_at(F64(taken)))
        else continue
      order = order_of(called)
      expect model.is_prompt(called.garden, order, called.marked)
      if order[..called.marked.size].any(cell => not called.marked.has(cell)) { waits += 1 }
    }
  }

  expect waits > 50
}

fn order_of(raking: Raking) -> List<Cell> {
  raking.steps.filter(step => step.is_raking).map(step => step.from)
}

// How many cells a call marks, and how many of those he finishes before any other.
fn marked_and_first(raking: Raking, taken: Size, column: Int, row: Int) -> (Int, Int) {
  spot = raking.garden.middle_of(cell_at(column, row))
  called = raking.after_call(spot, taken, raking.cell_at(F64(taken))) else return (0, 0)
  order = order_of(called)
  (called.marked.size, order.find_where(cell => not called.marked.has(cell)) else order.size)
}

fn first_outing(garden: Str) -> Raking {
  Raking.of(spelling.read(garden) else panic("it's a garden"))
}

test "a call marks the gravel within three steps, and he finishes that first" {
  first = first_outing(samples.empty)
  expect marked_and_first(first, 0, 7, 5) == (37, 37)
    and marked_and_first(first, 0, 0, 0) == (12, 12)
  expect marked_and_first(first_outing("g19-s1-g380-M187"), 0, 13, 7) == (30, 30)
  repair = first.after_change(first_outing("g19-s1-g380-L257").garden, first.steps.size, gate)
  expect marked_and_first(repair, 0, 5, 13) == (15, 15)
}

test "a call counts its steps across moss, but marks nothing that's cut off or finished" {
  walled = first_outing("g19-s1-g280-m25-g75")
  expect marked_and_first(walled, 0, 12, 14) == (4, 4)
  expect marked_and_first(walled, 0, 12, 15) == (0, 0)
  expect marked_and_first(walled, walled.steps.size, 7, 5) == (0, 0)
}

fn follow(raking: Raking, taken: Int, edit here: Cell, edit finished: Set<Cell>) {
  for step in raking.steps[..taken] {
    expect step.from == here and grid.touches(here, step.to)
    if step.is_raking { finished.add(here) }
    here = step.to
    expect raking.garden.is_walkable(here) and not finished.has(here)
  }

  expect raking.raked_after(taken) == finished.size
}
