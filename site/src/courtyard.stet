// The canvas, and the words that tell a screen reader where the cursor is.
import browser
import ./display
import ./hand
import ./keyboard
import ./painting
import ./pointer
import ./seats

pub view Courtyard() {
  <canvas
    id="courtyard"
    role="application"
    tabindex="0"
    on.keydown={keyboard.press_on_courtyard(event)}
    on.blur={pointer.lose_focus()}
    aria-label={
      if seats.taken is some(seat) {
        "The courtyard, from the {seat.name} seat"
      } else {
        "The courtyard"
      }
    }
    class.inviting={seats.taken is none and seats.considered is not none}
    class.grasping={hand.hint is some(:grasp(_))}
    class.zoomed={display.is_zoomed_in}
    on.pointerdown={pointer.press(event)}
    on.pointermove={pointer.move(event)}
    on.pointerup={pointer.release(event, false)}
    on.pointercancel={pointer.release(event, true)}
    on.pointerleave={pointer.leave()}
    on.mount={await painting.keep_painted(element)}
  ></canvas>
  <p class="cursor sr-only" aria-live="polite">{hand.cursor.map(keyboard.describe) else ""}</p>
}
