import test_tabs { css, wait }
import ./pixels { looks }
import ./player { arrive, seat_counts, stroke, tally }
import ./toolbar

with test_tabs

test "the page opens on a garden, which can be emptied and brought back" {
  set_time_limit(120s)
  tab = arrive()
  expect tally(tab) == "7 stones, 5 islands" and looks(tab, 4, 7) == :moss
  expect tab.is_disabled("Undo") and tab.is_disabled("Redo")
  tab.click("Start over")
  tab.click("Start over")
  expect tally(tab) == "0 stones, 0 islands" and looks(tab, 4, 7) == :gravel
  tab.click("Undo")
  expect tally(tab) == "7 stones, 5 islands"
  tab.click("Redo")
  expect tally(tab) == "0 stones, 0 islands"
}

test "README.md's example runs as it's shown" {
  set_time_limit(120s)
  tab = arrive(address: "/?garden=g19-s1-g380-M364-L43-L166-L265")
  expect tally(tab) == "4 stones, 4 islands"
  expect seat_counts(tab) == "4 of 4 seen | 1 of 4 seen | 4 of 4 seen"
  stroke(tab, "Clear", [(14, 14)])
  expect seat_counts(tab) == "3 of 3 seen | 3 of 3 seen | 3 of 3 seen"
  tab.click("Undo")
  tab.click("Keep this instead")
  expect tab.is_visible("“Mother and cubs” is granted. Your guest bows.")
  stroke(tab, "Low", [(4, 4)])
  expect tab.is_visible("Rake")
  wait(3s)
  expect tab.is_visible("Pause")
}

test "the page fits a phone" {
  set_time_limit(120s)
  tab = arrive()
  tab.resize(360, 740)
  expect not tab.overflows_horizontally(css("html"))
}

test "all nine tools can be seen and pressed on a narrow screen, and each holds its whole name" {
  set_time_limit(120s)
  tab = arrive()
  tab.click("Pause")
  titles = toolbar.choices.map(toolbar.title_of)
  expect titles.size == 9 and titles[7..] == ["Clear", "Rake here"]
  for width in [390, 550, 900, 1000] {
    tab.resize(width, 800)
    expect not tab.overflows_horizontally(css("html"))
    for title in titles {
      tab.click(title)
      expect tab.attribute(title, "aria-pressed") == "true"
        and not tab.overflows_horizontally(title)
    }
  }
}

test "the page survives a player who presses things at random" {
  set_time_limit(120s)
  tab = arrive()
  tab.run_random_steps(40)
  expect tab.is_visible("Stones and Raked Gravel")
}
