import ./grid { cell_at, gate }
import ./model
import ./samples { Change, garden_after }
import ./spelling

test "the gardener moves smoothly from the gate and back to it" {
  raking = Raking.of(Garden())
  var last = grid.center_of(grid.gate)
  for quarter in -4..4 * raking.steps.size + 4 {
    position = raking.position_at(F64(quarter) / 4.0)
    expect (position - last).length() < 12.6
    last = position
  }

  expect last == grid.center_of(grid.gate)
  expect raking.raked_after(0) == 0 and raking.raked_after(raking.steps.size) == 399
}

// How many cells are spoiled or cut off, how many more his way takes, and how many are kept.
fn losses(before: Str, after: Str) -> (Int, Int, Int) {
  done = Raking.of(spelling.read(before) else panic("it's a garden"))
  garden = spelling.read(after) else panic("it's a garden")
  spared = done.spared_by(garden, done.steps.size)
  kept = done.after_change(garden, done.steps.size, gate).kept
  still_gravel = done.finished_after(done.steps.size).count(cell => garden.shows(cell, :gravel))
  (still_gravel - spared.size, spared.size - kept.size, kept.size)
}

test losses {
  "g19-s1-g380", "g19-s1-g380-L257"                      => (36, 13, 349)
  "g19-s1-g12-s13-g355", "g19-s1-g12-s13-g355-L257"      => (36, 5, 344)
  "g19-s1-g281-m24-g75", "g19-s1-g281-m24-g75-L371"      => (22, 48, 304)
  "g19-s1-g237-m2-g141-L257", "g19-s1-g237-m2-g141-L258" => (0, 0, 397)
}

// Each change comes after he has taken some more steps.
type Interruptions = List<(u8, Change)> where it.size <= 8

test "however often he's interrupted, he agrees with the model" (interruptions: Interruptions) {
  set_time_limit(240s)
  var changes = List<Change>(), raking = Raking.of(Garden())
  var here: Cell = gate, finished = Set<Cell>()
  for (steps, change) in interruptions {
    taken = min(2 * Int(steps), raking.steps.size)
    follow(raking, taken, edit here, edit finished)
    changes.push(change)
    garden = garden_after(changes)
    spared = model.spared(raking.garden, garden, finished)
    raking = raking.after_change(garden, taken, raking.cell_at(F64(taken)))
    if not model.crossings(garden, spared).has(here) { here = gate }
    expect raking.start == here and model.could_keep(garden, spared, here, raking.kept)
    finished = copy raking.kept
  }

  follow(raking, raking.steps.size, edit here, edit finished)
  reached = model.crossings(raking.garden, finished).keys()
  expect here == gate
  expect finished.same_as(Set.of(reached.filter(cell => raking.garden.shows(cell, :gravel))))
}

fn follow(raking: Raking, taken: Int, edit here: Cell, edit finished: Set<Cell>) {
  for step in raking.steps[..taken] {
    expect step.from == here and grid.touches(here, step.to)
    if step.is_raking { finished.add(here) }
    here = step.to
    expect raking.garden.is_walkable(here) and not finished.has(here)
  }

  expect raking.raked_after(taken) == finished.size
}
