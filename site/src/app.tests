import test_tabs { css, wait }
import ./player { arrive, canvas }
import ./toolbar

with test_tabs

test "the page fits a phone" {
  set_time_limit(120s)
  tab = arrive()
  tab.resize(360, 740)
  expect not tab.overflows_horizontally(css("html"))
}

test "all nine tools can be seen and pressed on a narrow screen, and each holds its whole name" {
  set_time_limit(120s)
  tab = arrive()
  tab.click("Pause")
  titles = toolbar.choices.map(toolbar.title_of)
  expect titles.size == 9 and titles[7..] == ["Clear", "Rake here"]
  for width in [390, 550, 900, 1000] {
    tab.resize(width, 800)
    expect not tab.overflows_horizontally(css("html"))
    for title in titles {
      tab.click(title)
      expect tab.attribute(title, "aria-pressed") == "true"
        and not tab.overflows_horizontally(title)
    }
  }
}

test "the picture stays sharp on a denser screen" {
  set_time_limit(120s)
  tab = arrive()
  tab.resize(424, 740)
  wait(1s)
  expect tab.attribute(canvas(), "width") == "400"
  tab.resize(424, 700, pixel_ratio: 2.0)
  wait(1s)
  expect tab.attribute(canvas(), "width") == "800"
}

test "the page survives a player who presses things at random" {
  set_time_limit(120s)
  tab = arrive()
  tab.run_random_steps(40)
  expect tab.is_visible("Stones and Raked Gravel")
}
