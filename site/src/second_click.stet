// A double click on a dialog's button closes it at the first click, and the second lands behind it.
import browser

const ignored_ms = 500.0

// Every button in a dialog closes it. `box` is where the last one was, in the window.
data Closing { box: DOMRect, at_ms: F64 }

var last_closing: Closing? = none

// This hears a click before the button does, while there's still a button to measure.
task watch_dialogs {
  document.on_click(click => note(click.target?.as<Element>()), capture: true)
}

fn note(clicked: Element?) {
  button = clicked?.closest("dialog button") else return
  @last_closing = Closing {
    box: button.get_bounding_client_rect(),
    at_ms: window.performance.now(),
  }
}

// It goes by when the press was made, since painting a new garden can keep it waiting.
pub fn is_on_vanished_button(press: PointerEvent) -> Bool {
  Closing { box, at_ms } = @last_closing else return false
  press.time_stamp - at_ms < ignored_ms
    and box.left <= press.client_x <= box.right
    and box.top <= press.client_y <= box.bottom
}
