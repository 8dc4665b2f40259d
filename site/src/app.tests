import test_tabs { css, wait }
import ./visitor { arrive, canvas }

with test_tabs

test "the page fits a phone" {
  set_time_limit(120s)
  tab = arrive()
  tab.resize(360, 740)
  expect not tab.overflows_horizontally(css("html"))
}

test "the picture stays sharp on a denser screen" {
  set_time_limit(120s)
  tab = arrive()
  tab.resize(424, 740)
  wait(1s)
  expect tab.attribute(canvas(), "width") == "400"
  tab.resize(424, 700, pixel_ratio: 2.0)
  wait(1s)
  expect tab.attribute(canvas(), "width") == "800"
}

test "the page survives a visitor who presses things at random" {
  set_time_limit(120s)
  tab = arrive()
  tab.run_random_steps(40)
  expect tab.is_visible("Stones and Raked Gravel")
}
