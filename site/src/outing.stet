// One outing of the gardener's, and how far he has got with it.
import ./picture/gardener { Pose }
import ./rules/garden { Garden }
import ./rules/grid { Cell }
import ./rules/raking { Raking }
import ./rules/route { Step }

pub type Outing {
  pub readonly plan: Frozen<Raking>,
  // This is counted in steps, and may be partway through one.
  pub readonly progress: F64 = 0.0,
  // A change or a call may catch him in midstride. He eases out of that as he sets out.
  first_pose: Pose,
  // The steps that he took on outings that calls cut short, whose footprints stay.
  earlier_steps: List<Step> = [],
}

// The whole garden is smooth, and he's at the gate.
pub fn Outing.from_gate(garden: Garden) -> Outing {
  plan = Frozen.of(Raking.of(garden))
  Outing { plan, first_pose: gardener.pose_at(plan, 0.0) }
}

// The outing that repairs a change. He stays as he stands, unless he's put back at the gate or has
// nothing to do.
pub fn Outing.after_change(self, garden: Garden) -> Outing {
  plan = Frozen.of(@plan.after_change(garden, @steps_taken(), @cell()))
  stays = plan.start == @cell() and not plan.steps.is_empty()
  Outing { plan, first_pose: if stays { @pose() } else { gardener.pose_at(plan, 0.0) } }
}

// The outing that answers a call to a spot, or none if there's nothing to rake there.
pub fn Outing.after_call(self, spot: Cell) -> Outing? {
  plan = Frozen.of(try @plan.after_call(spot, @steps_taken(), @cell()))
  Outing { plan, first_pose: @pose(), earlier_steps: @trodden() }
}

// He goes no farther than either end.
pub fn Outing.go_to(edit self, progress: F64) {
  @progress = progress.clamp(0.0, F64(@plan.steps.size))
}

pub fn Outing.steps_taken(self) -> Int { @progress.floor().to_int_clamped(0, @plan.steps.size) }

fn Outing.cell(self) -> Cell { @plan.cell_at(@progress) }

pub fn Outing.pose(self) -> Pose {
  @first_pose.mix(gardener.pose_at(@plan, @progress), min(2.0 * @progress, 1.0))
}

// The steps whose footprints show.
pub fn Outing.trodden(self) -> List<Step> { @earlier_steps + @plan.steps[..@steps_taken()] }
