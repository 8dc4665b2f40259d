import test_tabs { BrowserTab, becomes_true, wait }
import ./player { arrive, canvas, link_to, point, stroke, tally, text_of }
import ./toolbar

with test_tabs

test "sound is off at first, and the browser accepts all that's played" {
  set_time_limit(120s)
  tab = arrive()
  expect tab.attribute("Sound", "aria-pressed") == "false"
  tab.click("Sound")
  wait(2s)
  stroke(tab, "Low", [(4, 13), (6, 13)])
  expect tab.attribute("Sound", "aria-pressed") == "true"
  expect not tab.browser_messages().any(message => message.contains("Audio"))
}

// The port keeps a record of its calls, so this has nothing to do.
type Listener {}

Listener is Speaker {
  fn play(self, _sound: Sound) {}
}

fn heard(sound: Sound) -> Int { Speaker.play.calls.count(call => call.args.sound == sound) }

test "the rake and the stones sound when they should, and not once Sound is off"
    with Speaker = Listener {} {
  set_time_limit(120s)
  tab = arrive()
  wait(2s)
  expect Speaker.play.calls.is_empty()
  tab.click("Sound")
  wait(3s)
  tab.click("Pause")
  scrapes = heard(:scrape)
  expect scrapes > 0 and heard(:knock) == 0

  point(tab, 4, 13)
  tab.pointer_down()
  expect heard(:knock) == 1
  tab.pointer_up()
  wait(2s)
  expect heard(:knock) == 1
  for key in ["right", "right", "enter"] { tab.press(key) }
  expect tally(tab) == "9 stones, 7 islands" and heard(:knock) == 2
  wait(2s)
  stroke(tab, "Low", [(19, 0)])
  expect tab.is_visible("The gardener needs the gate's threshold kept clear.")
  expect heard(:knock) == 2 and heard(:scrape) == scrapes

  tab.click("Carry on")
  expect becomes_true(20s, () => heard(:scrape) > scrapes)
  tab.click("Sound")
  (sounds, raked) = (Speaker.play.calls.size, text_of(tab, ".raked"))
  wait(4s)
  expect text_of(tab, ".raked") != raked and Speaker.play.calls.size == sounds
  stroke(tab, "Low", [(8, 13), (10, 13)])
  expect Speaker.play.calls.size == sounds
}

type Hand = pointer | enter | space

fn press_at(tab: BrowserTab, hand: Hand, column: Int, row: Int) {
  point(tab, column, row)
  if hand is not :pointer { return tab.press_in(canvas(), hand.name) }
  tab.pointer_down()
  tab.pointer_up()
}

// The threshold refuses every stone, and the edge refuses the wide ones.
test "a press knocks once if it sets a stone while Sound is on, and otherwise doesn't"
    with Speaker = Listener {} {
  set_time_limit(240s)
  hand = each(Hand.all)
  tab = arrive(address: link_to("g400"))
  tab.click("Pause")
  for is_on in [true, false] {
    tab.click("Sound")
    for tool in toolbar.tools {
      tab.click(toolbar.title_of(:arrange(tool)))
      for (column, row) in [(12, 8), (19, 0), (0, 8)] {
        knocks = heard(:knock)
        press_at(tab, hand, column, row)
        is_set = tally(tab).starts_with("1 stone")
        if tab.is_enabled("Undo") { tab.click("Undo") }
        expect heard(:knock) - knocks == if is_set and is_on { 1 } else { 0 }
      }
    }
  }

  expect heard(:knock) == 8 and heard(:scrape) == 0
}

test "a stone that's carried knocks as it's picked up, and on each cell that it comes to"
    with Speaker = Listener {} {
  set_time_limit(120s)
  tab = arrive(address: link_to("g400-T287"))
  tab.click("Sound")
  stroke(tab, "Low", [(12, 11), (13, 11), (14, 11)])
  expect heard(:knock) == 3
  for key in ["enter", "left", "left", "enter"] { tab.press(key) }
  expect heard(:knock) == 6
}
