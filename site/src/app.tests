import test_tabs { css }
import ./pixels { looks }
import ./player { arrive, tally }
import ./toolbar

with test_tabs

test "the page opens on a garden, which can be emptied and brought back" {
  set_time_limit(120s)
  tab = arrive()
  expect tally(tab) == "7 stones, 5 islands" and looks(tab, 4, 7) == :moss
  expect tab.is_disabled("Undo") and tab.is_disabled("Redo")
  tab.click("Start over")
  tab.click("Start over")
  expect tally(tab) == "0 stones, 0 islands" and looks(tab, 4, 7) == :gravel
  tab.click("Undo")
  expect tally(tab) == "7 stones, 5 islands"
  tab.click("Redo")
  expect tally(tab) == "0 stones, 0 islands"
}

test "the page fits a phone" {
  set_time_limit(120s)
  tab = arrive()
  tab.resize(360, 740)
  expect not tab.overflows_horizontally(css("html"))
}

test "all nine tools can be seen and pressed on a narrow screen, and each holds its whole name" {
  set_time_limit(120s)
  tab = arrive()
  tab.click("Pause")
  titles = toolbar.choices.map(toolbar.title_of)
  expect titles.size == 9 and titles[7..] == ["Clear", "Rake here"]
  for width in [390, 550, 900, 1000] {
    tab.resize(width, 800)
    expect not tab.overflows_horizontally(css("html"))
    for title in titles {
      tab.click(title)
      expect tab.attribute(title, "aria-pressed") == "true"
        and not tab.overflows_horizontally(title)
    }
  }
}

test "the page survives a player who presses things at random" {
  set_time_limit(120s)
  tab = arrive()
  tab.run_random_steps(40)
  expect tab.is_visible("Stones and Raked Gravel")
}
