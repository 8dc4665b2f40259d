import test_tabs { css }
import ./visitor { arrive }

with test_tabs

test "the page fits a phone" {
  tab = arrive()
  tab.resize(360, 740)
  expect not tab.overflows_horizontally(css("html"))
}
