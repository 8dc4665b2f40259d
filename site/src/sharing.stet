// The button that copies a link to the garden, and the notice that's shown during a visit.
import browser
import icons { Icon }
import widgets/dialog
import widgets/toasts
import ./replacing
import ./rules/spelling
import ./studio
import ./visit

pub view ShareButton() {
  var uncopied_link: Text? = none

  fn share() {
    link =
      "{window.location.origin}{window.location.pathname}?garden={spelling.spell(studio.current)}"
    if await Clipboard.write(link) {
      toasts.show("A link to this garden has been copied.", kind: :success)
    } else {
      @uncopied_link = link
    }
  }

  <button
    class="ghost icon"
    aria-label="Copy a link"
    data-tip="Copy a link to this garden"
    on.click={await share()}
  >
    <Icon name={icons.link}/>
  </button>
  if @uncopied_link is some(link) {
    <dialog.Dialog aria-label="Share this garden" on.close={@uncopied_link = none}>
      <label>
        "This browser wouldn't copy the link, so here it is." <input readonly value={link}/>
      </label>
      <footer><button on.click={@uncopied_link = none}>"Close"</button></footer>
    </dialog.Dialog>
  }
}

pub view VisitNotice() {
  <div class="visit">
    <span>"You're visiting a shared garden. Your own is safe."</span>
    <button class="small" on.click={visit.go_home()}>"Back to mine"</button>
    <button class="small" on.click={replacing.keep_visited()}>"Keep this instead"</button>
  </div>
}
