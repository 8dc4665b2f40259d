// The things to set in the garden, the call for the gardener, and the buttons for undoing.
import icons { Icon }
import ./hand { Choice }
import ./help { HelpButton }
import ./picture/rocks
import ./replacing
import ./rules/editor { Tool }
import ./rules/stones { Shape }
import ./sharing { ShareButton }
import ./sound { SoundButton }
import ./studio

pub const tools: List<Tool> =
  Shape.all.map(shape => Tool.set(shape)) + [Tool.lay(:moss), Tool.lay(:slab), Tool.lay(:gravel)]

pub const choices: List<Choice> = tools.map(tool => Choice.arrange(tool)) + [Choice.call]

pub fn title_of(choice: Choice) -> Str {
  :arrange(tool) = choice else return "Rake here"
  match tool {
    :set(shape) => shape.title
    :lay(:moss) => "Moss"
    :lay(:slab) => "Slab"
    :lay(:gravel) => "Clear"
  }
}

fn tip_of(choice: Choice) -> Text {
  :arrange(tool) = choice else return "Call the gardener to a spot, and he'll rake it first."
  match tool {
    :set(shape) => "A stone {shape.height} cm high. Drag any stone to move it."
    :lay(:moss) => "The gardener won't tread on moss."
    :lay(:slab) => "The gardener can cross a slab as often as he likes."
    :lay(:gravel) => "Take away a stone, moss or a slab."
  }
}

pub view Toolbar() {
  <div class="toolbar">
    <div class="tools" role="group" aria-label="What to set">
      for i, choice in choices key i {
        <button
          class="plain tool"
          aria-pressed={hand.choice == choice}
          data-tip={tip_of(choice)}
          data-tip-keys="{i + 1}"
          on.click={hand.choose(choice)}
        >
          <Sample choice={choice}/>
          {title_of(choice)}
        </button>
      }
    </div>
    <div class="history">
      <button
        class="ghost icon"
        aria-label="Undo"
        data-tip="Undo"
        disabled={not studio.editor.can_undo()}
        on.click={studio.undo()}
      >
        <Icon name={icons.undo_2}/>
      </button>
      <button
        class="ghost icon"
        aria-label="Redo"
        data-tip="Redo"
        disabled={not studio.editor.can_redo()}
        on.click={studio.redo()}
      >
        <Icon name={icons.redo_2}/>
      </button>
      <button
        class="ghost"
        data-tip="Empty the courtyard. You can undo this."
        on.click={replacing.start_over()}
      >
        "Start over"
      </button>
      <SoundButton/>
      <ShareButton/>
      <HelpButton/>
    </div>
  </div>
}

// The stones are all drawn to one scale, so that their heights can be compared.
view Sample(choice: Choice) {
  <svg viewBox="-80 -140 160 146" aria-hidden="true">
    match choice {
      :arrange(:set(shape)) => <polygon
        class="stone"
        points={rocks.outline_of(shape).map(it => "{it.x},{-it.y}").join(" ")}
      />
      :arrange(:lay(:moss)) => <path
        class="moss"
        d="M-66 0 Q-66 -36 -36 -34 Q-16 -68 14 -44 Q60 -56 66 0 Z"
      />
      :arrange(:lay(:slab)) => <path
        class="slab"
        d="M-60 -24 L-34 -52 L30 -56 L62 -32 L46 -4 L-30 0 Z"
      />
      :arrange(:lay(:gravel)) => <path
        class="gravel"
        d="M-60 -4 q30 -20 60 0 t60 0 m-120 -28 q30 -20 60 0 t60 0 m-120 -28 q30 -20 60 0 t60 0"
      />
      :call => <path
        class="rake"
        d="M44 -122 L-8 -36 M-56 -4 v-32 h96 v32 M-24 -36 v32 M8 -36 v32"
      />
    }
  </svg>
}
