import widgets/dialog
import widgets/toasts
import widgets/tooltips
import ./courtyard { Courtyard }
import ./gardener_panel { GardenerPanel }
import ./keyboard
import ./requests_panel { RequestsPanel }
import ./seats
import ./sharing { VisitNotice }
import ./sound { Speaker, WebAudio }
import ./studio
import ./toolbar { Toolbar }
import ./veranda_panel { VerandaPanel }
import ./visit

with Speaker = WebAudio {}

view Page() {
  <main on.keydown={keyboard.press_shortcut(event)}>
    <header>
      <h1>"Stones and Raked Gravel"</h1>
      <p>
        "Press the gravel to set a stone, or drag one. The gardener will find a way to rake around it."
      </p>
      if visit.is_under_way { <VisitNotice/> }
    </header>
    <div class="stage">
      <div class="picture">
        <Courtyard/>
        <Tally/>
        if seats.taken is not none {
          <button class="stand" on.click={seats.stand_up()}>"Stand up"</button>
        }
      </div>
      <Toolbar/>
    </div>
    <aside>
      <GardenerPanel/>
      <VerandaPanel/>
      <RequestsPanel/>
    </aside>
    <dialog.ConfirmDialog/>
    <toasts.ToastList/>
    <tooltips.Tooltips/>
  </main>
}

view Tally() {
  stones = studio.survey.stone_count.with_noun("stone", "stones")
  islands = studio.survey.stones_by_island.size.with_noun("island", "islands")

  <p class="tally">"{stones}, {islands}"</p>
}
