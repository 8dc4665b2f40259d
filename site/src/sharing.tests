import test_tabs
import ./player { arrive_at_empty, stroke }

with test_tabs

// test/refused_clipboard.py tries a browser that won't copy it.
test "a link carries the garden" {
  set_time_limit(120s)
  tab = arrive_at_empty()
  stroke(tab, "Tall", [(12, 11)])
  tab.click("Copy a link")
  expect (tab.copied() else "").ends_with("/?garden=g19-s1-g380-T287")
  expect tab.is_visible("A link to this garden has been copied.")
}
