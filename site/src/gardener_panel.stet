// The gardener's progress, and the controls for it.
import icons { Icon }
import ./work { Phase }

table action_in(phase: Phase) -> Str {
  :waiting     => "Rake"
  :standing_by => "Rake"
  :raking      => "Pause"
  :paused      => "Carry on"
  :finished    => "Rake again"
  :shut_out    => "Rake"
}

table doings_in(phase: Phase) -> Str {
  :waiting     => "He's waiting at the gate."
  :standing_by => "He's waiting until you're done."
  :raking      => "He rakes backward, keeping a way to the gate."
  :paused      => "He's leaning on his rake."
  :finished    => "He's finished, without a footprint."
  :shut_out    => "There's no gravel that he can reach."
}

pub view GardenerPanel() {
  live step_count = work.plan.steps.size
  live patch_count = work.plan.patches().size

  <section class="gardener">
    <header>
      <h2>"The gardener"</h2>
      <span class="raked">
        "{work.plan.raked_after(work.steps_taken)} of {work.plan.raked_after(@step_count)} raked"
      </span>
    </header>
    <div class="controls">
      <button class="primary" disabled={work.phase == :shut_out} on.click={work.start_or_pause()}>
        {action_in(work.phase)}
      </button>
      <input
        type="range"
        aria-label="Steps taken"
        min="0"
        max={@step_count}
        disabled={@step_count == 0}
        value={work.steps_taken}
        on.input={work.skip_to(value)}
      />
      <button
        class="ghost icon"
        aria-label="Hurry"
        data-tip="Hurry"
        aria-pressed={work.is_hurrying}
        on.click={work.toggle_hurry()}
      >
        <Icon name={icons.fast_forward}/>
      </button>
    </div>
    <p role="status" class="doings">
      {doings_in(work.phase)}
      if @patch_count > 0 {
        " {@patch_count.with_noun("patch is", "patches are")} cut off, and left to grow moss."
      }
    </p>
  </section>
}
