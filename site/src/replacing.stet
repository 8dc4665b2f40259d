// Start over and Keep this instead, which put another garden in the place of a whole one.
import widgets/dialog
import ./home
import ./rules/garden { Garden }
import ./rules/starter
import ./studio
import ./visit

pub fn start_over() {
  if visit.is_under_way {
    visit.change(it => it.start_over(Garden()))
  } else {
    replace_own(Garden())
  }
}

pub fn keep_visited() { replace_own(studio.current) }

// This ends any visit. It asks first, unless nothing of the player's would be lost.
action replace_own(replacement: Garden) {
  skip if running

  own = home.editor.garden
  if not [Garden(), starter.garden(), replacement].any(other => own.is_same_as(other)) {
    is_agreed = await dialog.confirm(
      "Replace your garden?",
      detail: "Your own garden will be replaced. Undo can bring it back, until you reload or change your garden in another tab.",
      accept: "Replace it",
      is_destructive: true,
    )

    if not is_agreed { return }
  }

  if visit.is_under_way { visit.go_home() }
  home.change(it => it.start_over(replacement))
}
