// How far the gardener has got, and what he has left to do.
import widgets/toasts
import ./frames
import ./outing { Outing }
import ./picture/wild_moss { Growth }
import ./rules/grid { Cell }
import ./rules/spoiling
import ./studio

const steps_a_second = 4.5
const hurried_steps_a_second = 26.0

// How long the player has to leave the garden alone before he comes by himself.
const patience = 2s

pub type Phase = waiting | standing_by | raking | paused | finished | shut_out

// What he does about any gravel that's left to rake. As the page opens, he's found at work.
type Intent = be_found_at_work | work | wait_for_quiet | wait_for_button

// The last outing that he set out on. Changing the garden leaves it alone, so undoing the change
// brings all his work back.
var last = Outing.from_gate(studio.current)

// The wild moss that had grown when he last set out, or the garden last came to rest.
var grown: Growth = Map()

var shows_marks = false
var intent = Intent.be_found_at_work
pub var is_hurrying = false

pub live worked_on = @last.plan.garden
live needs_repair = not spoiling.changed_cells(@worked_on, studio.current).is_empty()

// The outing that's shown. After a change, that's the repair, which he has yet to set out on.
live shown = if @needs_repair { @last.after_change(studio.current) } else { @last }

pub live plan = @shown.plan
pub live progress = @shown.progress
pub live steps_taken = @shown.steps_taken()
pub live pose = @shown.pose()
pub live trodden = @shown.trodden()
pub live phase = current_phase()
pub live growth = current_growth()
pub live marks = marks_left()

fn marks_left() -> List<Cell> {
  if not @shows_marks { return [] }
  @plan.marked.difference(@plan.finished_after(@steps_taken)).keys()
}

fn current_phase() -> Phase {
  if @steps_taken == @plan.steps.size {
    return if @plan.raked_after(@steps_taken) == 0 { :shut_out } else { :finished }
  }

  if not @needs_repair and @intent == :work { return :raking }
  if @progress == 0.0 and @plan.start == grid.gate { return :waiting }
  if @intent == :wait_for_button { :paused } else { :standing_by }
}

// How far wild moss has grown during the last outing.
live stages_so_far = wild_moss.stages_after(@last.plan, @last.steps_taken())

fn current_growth() -> Growth {
  was_cut_off = Set.of(@last.plan.cut_off)
  least = wild_moss.stages_after(@plan, @steps_taken)
  Map.of(@plan.cut_off, cell => {
    stages = if was_cut_off.has(cell) { max(@stages_so_far, least) } else { least }
    (cell, max(@grown.get(cell) else 0, stages))
  })
}

// The moss in the garden that he last worked on is remembered too, since Undo may bring it back.
task remember_growth {
  run while not studio.editor.is_busy()
  restart on studio.current

  var known = @grown.filter((cell, _) => @last.plan.cut_off.has(cell))
  for cell, stages in @growth { known[cell] = stages }
  @grown = known
}

// Every outing is begun or taken up here, so that none takes back wild moss that has grown.
fn set_out(take outing: Outing) {
  @grown = @growth
  @last = outing
}

fn set_out_at(progress: F64) {
  set_out(@shown)
  @last.go_to(progress)
}

pub fn start_or_pause() {
  // He can't move during a gesture, so the key just lets him come after it.
  if studio.editor.is_busy() {
    @intent = :wait_for_quiet
    return
  }

  was_raking = @phase == :raking
  match @phase {
    :shut_out => return
    :finished => set_out(Outing.from_gate(studio.current))
    else => set_out(@shown)
  }

  @intent = if was_raking { :wait_for_button } else { :work }
}

pub fn call_to(cell: Cell) {
  answer = @shown.after_call(studio.current.middle_of(cell))
  set_out(answer else return toasts.show("There's nothing to rake there."))
  @intent = :work
  keep_marks()
}

// The marks go as soon as the garden changes, and come back only if that gesture puts it back.
action keep_marks() {
  restart if running

  unchanged = copy studio.current
  while studio.current == unchanged {
    @shows_marks = true
    await until studio.current != unchanged
    @shows_marks = false
    await until studio.current == unchanged or not studio.editor.is_busy()
  }
}

pub fn skip_to(steps: Int) {
  // A second finger can get here in the middle of a gesture.
  if studio.editor.is_busy() { studio.finish() }
  set_out_at(F64(steps))
  @intent = if steps < @plan.steps.size { :wait_for_button } else { :wait_for_quiet }
}

pub fn toggle_hurry() { @is_hurrying = not @is_hurrying }

// Someone who'd rather that nothing moved finds the work finished instead.
fn set_out_unasked(progress: F64) {
  is_still = Window.matches_media("(prefers-reduced-motion: reduce)")
  set_out_at(if is_still { F64(@plan.steps.size) } else { progress })
  @intent = :work
}

// Each gesture or change stops him, and he comes again once the garden has been left alone.
task come_by_himself {
  restart on studio.current, studio.editor.is_busy()

  if @intent == :be_found_at_work { return set_out_unasked(F64(@plan.steps.size * 2 / 3)) }
  if @intent == :work { @intent = :wait_for_quiet }
  if studio.editor.is_busy() { return }
  await sleep(patience)
  if @intent == :wait_for_quiet and @steps_taken < @plan.steps.size { set_out_unasked(@progress) }
}

task rake {
  run while @phase == :raking

  var last_frame: F64? = none
  loop {
    seconds = await frames.next_frame(edit last_frame)
    pace = if @is_hurrying { hurried_steps_a_second } else { steps_a_second }
    @last.go_to(@last.progress + pace * seconds)
  }
}
