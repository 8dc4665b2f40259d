import test_tabs { wait }
import ./visitor { arrive, stroke }

with test_tabs

test "sound is off at first, and the browser accepts all that's played" {
  set_time_limit(120s)
  tab = arrive()
  expect tab.attribute("Sound", "aria-pressed") == "false"
  tab.click("Sound")
  wait(2s)
  stroke(tab, "Low", [(4, 13), (6, 13)])
  expect tab.attribute("Sound", "aria-pressed") == "true"
  expect not tab.browser_messages().any(message => message.contains("Audio"))
}
