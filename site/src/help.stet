import icons { Icon }
import widgets/dialog
import widgets/shortcuts
import ./keyboard

pub view HelpButton() {
  var is_open = false

  <button
    class="ghost icon"
    aria-label="How it works"
    data-tip="How it works"
    on.click={@is_open = true}
  >
    <Icon name={icons.circle_question_mark}/>
  </button>
  if @is_open {
    <dialog.Dialog class="help" aria-label="How it works" on.close={@is_open = false}>
      <h2 tabindex="-1" autofocus>"How it works"</h2>
      <p>
        <strong>"Arranging."</strong>
        " Choose something below the picture, and press on the gravel. Drag a stone to move it, and drag moss or slabs to spread them. Whatever touches makes one island."
      </p>
      <p>
        <strong>"Raking."</strong>
        " The gardener may cross unraked gravel and slabs, but never moss or a finished line. A change spoils the lines near it, and he comes by himself to repair them, unless you've paused him. Gravel that he can't reach grows moss, so lay a slab to let him in."
      </p>
      <p>
        <strong>"Calling."</strong>
        " Choose Rake here, and press on a spot or a stone. The unraked gravel round it is tinted, and he rakes that as soon as he can."
      </p>
      <p>
        <strong>"Looking."</strong>
        " A stone is seen if enough of it shows past the nearer stones to be made out, so a sliver doesn't count. One that's hidden gets a shut eye, in the color of the seat that can't see it. Press a cushion to sit there."
      </p>
      <p>
        <strong>"Keys."</strong>
        " When the picture has the focus, the arrows move a cursor. Enter uses the tool there, or picks up a stone and puts it down."
      </p>
      <shortcuts.Sheet commands={keyboard.commands}/>
      <footer><button on.click={@is_open = false}>"Close"</button></footer>
    </dialog.Dialog>
  }
}
