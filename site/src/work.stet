// How far the gardener has got.
import ./frames
import ./rules/garden { Garden }
import ./rules/raking { Raking }
import ./studio

const steps_a_second = 4.5
const hurried_steps_a_second = 26.0

pub type Phase = waiting | raking | paused | finished | shut_out

// Work only counts for the garden that it was done on. So any change smooths the gravel and puts
// him back at the gate, and undoing that change brings his work back.
data Shift { garden: Garden, progress: F64, is_working: Bool }

var shift = Shift { garden: Garden(), progress: 0.0, is_working: false }
pub var is_hurrying = false

pub live plan = Frozen.of(Raking.of(studio.current))
pub live worked_on = @shift.garden
live is_current = @shift.garden == studio.current
pub live progress = if @is_current { @shift.progress } else { 0.0 }
pub live steps_taken = @progress.floor().to_int_clamped(0, @plan.steps.size)
pub live phase = current_phase()

fn current_phase() -> Phase {
  if @plan.steps.is_empty() { return :shut_out }
  if @steps_taken == @plan.steps.size { return :finished }
  if @is_current and @shift.is_working { return :raking }
  if @progress == 0.0 { :waiting } else { :paused }
}

fn resume_from(progress: F64, is_working: Bool) {
  @shift = Shift { garden: studio.current, progress, is_working }
}

pub fn start_or_pause() {
  resume_from(if @phase == :finished { 0.0 } else { @progress }, @phase != :raking)
}

pub fn skip_to(steps: Int) { resume_from(F64(steps.clamp(0, @plan.steps.size)), false) }
pub fn toggle_hurry() { @is_hurrying = not @is_hurrying }

// A visitor finds him already at work, or finished if they'd rather that nothing moved.
task greet_visitor {
  is_still = Window.matches_media("(prefers-reduced-motion: reduce)")
  resume_from(F64(if is_still { @plan.steps.size } else { @plan.steps.size * 2 / 3 }), true)
}

task rake {
  run while @phase == :raking

  var last_frame: F64? = none
  loop {
    seconds = await frames.next_frame(edit last_frame)
    pace = if @is_hurrying { hurried_steps_a_second } else { steps_a_second }
    @shift.progress = min(@shift.progress + pace * seconds, F64(@plan.steps.size))
  }
}
