import browser
import ./picture/painter
import ./rules/starter

view Page() {
  <main>
    <h1>"Stones and Raked Gravel"</h1>
    <canvas
      width="1440"
      height="960"
      role="img"
      aria-label="The courtyard"
      on.mount={painter.paint(element, starter.garden())}
    ></canvas>
  </main>
}
