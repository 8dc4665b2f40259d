// How far the gardener has got, and what he has left to do.
import widgets/toasts
import ./frames
import ./picture/gardener
import ./picture/wild_moss { Growth }
import ./rules/garden { Garden }
import ./rules/grid { Cell }
import ./rules/raking { Raking }
import ./rules/route { Step }
import ./rules/spoiling
import ./studio

const steps_a_second = 4.5
const hurried_steps_a_second = 26.0

// How long the player has to leave the garden alone before he comes by himself.
const patience = 2s

pub type Phase = waiting | standing_by | raking | paused | finished | shut_out

// What he does about any gravel that's left to rake.
type Intent = work | wait_for_quiet | wait_for_button

// The last outing that he set out on, how he stood then, and how many of its steps he has taken.
// Changing the garden leaves these alone, so undoing the change brings all his work back.
var outing = Frozen.of(Raking.of(studio.current))
var first_pose = gardener.pose_at(@outing, 0.0)
var walked = 0.0

// The steps that he took on outings that calls cut short, whose footprints stay.
var earlier_steps: List<Step> = []

// The wild moss that had grown when he last set out, or the garden last came to rest.
var grown: Growth = Map()

// The garden as it was when he was called, until a change to it drops the marks for good.
var called_in: Garden? = none

var intent = Intent.wait_for_quiet
pub var is_hurrying = false

pub live worked_on = @outing.garden
live steps_walked = @walked.floor().to_int_clamped(0, @outing.steps.size)
live is_current = spoiling.changed_cells(@worked_on, studio.current).is_empty()

// After a change, this is the outing that he has yet to set out on.
pub live plan = if @is_current { @outing } else { Frozen.of(plan_repair()) }
pub live progress = if @is_current { @walked } else { 0.0 }
pub live steps_taken = @progress.floor().to_int_clamped(0, @plan.steps.size)
pub live phase = current_phase()
pub live pose = current_pose()
pub live growth = current_growth()
pub live trodden = if @is_current { @earlier_steps + @outing.steps[..@steps_walked] } else { [] }
pub live marks = marks_left()

fn plan_repair() -> Raking {
  @outing.after_change(studio.current, @steps_walked, @outing.cell_at(@walked))
}

fn marks_left() -> List<Cell> {
  if @called_in != studio.current { return [] }
  @plan.marked.difference(@plan.finished_after(@steps_taken)).keys()
}

fn current_phase() -> Phase {
  if @steps_taken == @plan.steps.size {
    return if @plan.raked_after(@steps_taken) == 0 { :shut_out } else { :finished }
  }

  if @is_current and @intent == :work { return :raking }
  if @progress == 0.0 and @plan.start == grid.gate { return :waiting }
  if @intent == :wait_for_button { :paused } else { :standing_by }
}

// A change may catch him in midstride. He stays like that, and eases out of it as he sets out.
fn current_pose() -> gardener.Pose {
  is_put_back = not @is_current and @plan.start != @outing.cell_at(@walked)
  if is_put_back or @plan.steps.is_empty() { return gardener.pose_at(@plan, 0.0) }
  @first_pose.mix(gardener.pose_at(@outing, @walked), min(2.0 * @walked, 1.0))
}

fn current_growth() -> Growth {
  was_cut_off = Set.of(@outing.cut_off)
  so_far = wild_moss.stages_after(@outing, @steps_walked)
  least = wild_moss.stages_after(@plan, @steps_taken)
  Map.of(@plan.cut_off, cell => {
    stages = if was_cut_off.has(cell) { max(so_far, least) } else { least }
    (cell, max(@grown.get(cell) else 0, stages))
  })
}

// The moss in the garden that he last worked on is remembered too, since Undo may bring it back.
fn remember_growth() {
  var known = @grown.filter((cell, _) => @outing.cut_off.has(cell))
  for cell, stages in @growth { known[cell] = stages }
  @grown = known
}

fn set_out(progress: F64) {
  @grown = @growth
  if not @is_current { (@outing, @first_pose, @earlier_steps) = (@plan, @pose, []) }
  @walked = progress
}

fn smooth_everything() {
  @grown = @growth
  @outing = Frozen.of(Raking.of(studio.current))
  @first_pose = gardener.pose_at(@outing, 0.0)
  @earlier_steps = []
  @walked = 0.0
}

pub fn start_or_pause() {
  // He can't move during a gesture, so the key just lets him come after it.
  if studio.editor.is_busy() {
    @intent = :wait_for_quiet
    return
  }

  was_raking = @phase == :raking
  match @phase {
    :shut_out => return
    :finished => smooth_everything()
    else => set_out(@progress)
  }

  @intent = if was_raking { :wait_for_button } else { :work }
}

pub fn call_to(cell: Cell) {
  answer = @plan.after_call(studio.current.middle_of(cell), @steps_taken, @plan.cell_at(@progress))
  called = answer else return toasts.show("There's nothing to rake there.")
  @grown = @growth
  (@outing, @first_pose, @earlier_steps) = (Frozen.of(called), @pose, @trodden)
  @walked = 0.0
  @called_in = studio.current
  @intent = :work
}

pub fn skip_to(steps: Int) {
  // A second finger can get here in the middle of a gesture.
  if studio.editor.is_busy() { studio.finish() }
  set_out(F64(steps.clamp(0, @plan.steps.size)))
  @intent = if steps < @plan.steps.size { :wait_for_button } else { :wait_for_quiet }
}

pub fn toggle_hurry() { @is_hurrying = not @is_hurrying }

// Someone who'd rather that nothing moved finds the work finished instead.
fn set_out_unasked(progress: F64) {
  is_still = Window.matches_media("(prefers-reduced-motion: reduce)")
  set_out(if is_still { F64(@plan.steps.size) } else { progress })
  @intent = :work
}

task come_by_himself {
  restart on studio.current, studio.editor.is_busy(), studio.gestures_begun

  if @intent == :work { @intent = :wait_for_quiet }
  if studio.editor.is_busy() { return }
  if @called_in != studio.current { @called_in = none }
  remember_growth()
  await sleep(patience)
  if @intent == :wait_for_quiet and @steps_taken < @plan.steps.size { set_out_unasked(@progress) }
}

// A visitor finds him already at work. This has to start after the task above, which would stop
// him.
task greet_visitor { set_out_unasked(F64(@plan.steps.size * 2 / 3)) }

task rake {
  run while @phase == :raking

  var last_frame: F64? = none
  loop {
    seconds = await frames.next_frame(edit last_frame)
    pace = if @is_hurrying { hurried_steps_a_second } else { steps_a_second }
    @walked = min(@walked + pace * seconds, F64(@outing.steps.size))
  }
}
