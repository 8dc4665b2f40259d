import test_tabs { becomes_true, wait }
import ./visitor { arrive, point, stroke, tally, text_of }

with test_tabs

test "sound is off at first, and the browser accepts all that's played" {
  set_time_limit(120s)
  tab = arrive()
  expect tab.attribute("Sound", "aria-pressed") == "false"
  tab.click("Sound")
  wait(2s)
  stroke(tab, "Low", [(4, 13), (6, 13)])
  expect tab.attribute("Sound", "aria-pressed") == "true"
  expect not tab.browser_messages().any(message => message.contains("Audio"))
}

// The port keeps a record of its calls, so this has nothing to do.
type Listener {}

Listener is Speaker {
  fn play(self, _sound: Sound) {}
}

fn heard(sound: Sound) -> Int { Speaker.play.calls.count(call => call.args.sound == sound) }

test "the rake and the stones sound when they should, and not once Sound is off"
    with Speaker = Listener {} {
  set_time_limit(120s)
  tab = arrive()
  wait(2s)
  expect Speaker.play.calls.is_empty()
  tab.click("Sound")
  wait(3s)
  tab.click("Pause")
  scrapes = heard(:scrape)
  expect scrapes > 0 and heard(:knock) == 0

  point(tab, 4, 13)
  tab.pointer_down()
  expect heard(:knock) == 1
  tab.pointer_up()
  wait(2s)
  expect heard(:knock) == 1
  for key in ["right", "right", "enter"] { tab.press(key) }
  expect tally(tab) == "9 stones, 7 islands" and heard(:knock) == 2
  wait(2s)
  stroke(tab, "Low", [(19, 0)])
  expect tab.is_visible("The gardener needs the gate's threshold kept clear.")
  expect heard(:knock) == 2 and heard(:scrape) == scrapes

  tab.click("Rake")
  expect becomes_true(20s, () => heard(:scrape) > scrapes)
  tab.click("Sound")
  (sounds, raked) = (Speaker.play.calls.size, text_of(tab, ".raked"))
  wait(4s)
  expect text_of(tab, ".raked") != raked and Speaker.play.calls.size == sounds
  stroke(tab, "Low", [(8, 13), (10, 13)])
  expect Speaker.play.calls.size == sounds
}
