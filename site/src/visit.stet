// A visit to a shared garden, which is saved in the address and not over the player's own.
import router
import widgets/toasts
import ./home
import ./rules/editor { Editor }
import ./rules/garden { Garden }
import ./rules/spelling

// Each visit has an Undo and a Redo of its own.
pub var editor: Editor? = linked_garden().map(garden => Editor(garden))
pub live is_under_way = @editor is not none

// The garden that they'll come home to is the one that's saved.
tested claim if @is_under_way {
  not home.editor.is_busy() and home.editor.garden == home.saved_garden()
}

pub fn linked_garden() -> Garden? { spelling.read(try router.query("garden")) }

// The address follows once no gesture is under way.
pub fn change(make: fn(edit Editor)) {
  edit visited = @editor else return
  make(edit visited)
  if visited.is_busy() or visited.garden == linked_garden() { return }
  router.replace("/?garden={spelling.spell(visited.garden)}")
}

pub fn go_home() {
  router.step("/")
  end()
}

fn begin(garden: Garden) {
  home.change(it => it.cancel())
  @editor = Editor(garden)
}

fn end() {
  @editor = none
  home.warn_if_unreadable()
}

// The browser's Back and Forward go between a visit and the player's own garden.
task follow_address {
  restart on router.url

  if router.arrival != :back_forward { return }
  if linked_garden() is some(garden) { begin(garden) } else { end() }
}

// A visitor isn't told until the visit ends.
task report_unreadable_home {
  restart on home.is_unreadable

  if not @is_under_way { home.warn_if_unreadable() }
}

task report_damaged_link {
  if router.query("garden") is not none and not @is_under_way {
    toasts.show("That link is damaged, so this is your own garden.", kind: :warning)
  }
}
