// A garden together with the gardener's plan for it.
import ./garden { Garden }
import ./grid { Cell, Point }
import ./route { Step }

pub type Raking {
  pub readonly garden: Garden,
  pub readonly steps: List<Step>,
  pub readonly cut_off: List<Cell>,
}

pub fn Raking.of(garden: Garden) -> Raking {
  steps = route.plan(garden)
  Raking { garden, steps, cut_off: route.cut_off(garden, steps).keys() }
}

// How many cells are finished after this many steps.
pub fn Raking.raked_after(self, steps_taken: Int) -> Int {
  @steps[..steps_taken].count(step => step.is_raking)
}

// The step that's under way. Progress is counted in steps, and may be partway through one.
pub fn Raking.step_at(self, progress: F64) -> Step? {
  @steps.get(progress.floor().to_int_clamped())
}

// Before he starts and after he finishes, the gardener is at the gate.
pub fn Raking.position_at(self, progress: F64) -> Point {
  step = @step_at(progress) else return grid.center_of(grid.gate)
  grid.center_of(step.from).mix(grid.center_of(step.to), progress - progress.floor())
}
