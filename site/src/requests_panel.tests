import test_tabs { css, role }
import ./player { arrive, arrive_at_empty, point, set_stones, stroke, text_of }
import ./rules/samples { solution_of }

with test_tabs

test "a request lists what it asks for, and how the garden compares" {
  set_time_limit(120s)
  tab = arrive()
  expect text_of(tab, ".requests .figure") == "7 | 7, needs 6 | 6 | 7, needs 6"
  expect tab.count(css(".requests .met")) == 2 and tab.count(css(".granted")) == 0
  tab.click(role(:tab, "Ryōan-ji"))
  expect text_of(tab, ".requests .figure")
    == "7, needs 15 | 4, needs 5 | 7, needs 14 | 6, needs 14 | 7, needs 14"
}

test "five stones in full view aren't the open hand until moss makes them one island" {
  set_time_limit(120s)
  tab = arrive_at_empty()
  set_stones(tab, [(:low, 6, 8), (:low, 8, 8), (:low, 10, 8), (:low, 12, 8), (:low, 14, 8)])
  stroke(tab, "Moss", [(6, 8), (12, 8)])
  tab.click(role(:tab, "The open hand"))
  expect text_of(tab, ".requests li > span:not(.figure)")
    == "Stones | Islands with stones | Seen from the left | Seen from the middle | Seen from the right"
  expect text_of(tab, ".requests .figure") == "5 | 2, needs 1 | 5 | 5 | 5"
  expect tab.count(css(".granted")) == 0
  stroke(tab, "Moss", [(13, 8)])
  expect tab.is_visible(role(:tab, "The open hand, granted")) and tab.count(css(".granted")) == 1
}

test "a request is granted when the last stone is let go, and stays granted" {
  set_time_limit(120s)
  tab = arrive_at_empty()
  stones = solution_of(:seven_stones).sorted_by(stone => stone.2)
  set_stones(tab, stones[..6])
  (shape, column, row) = stones[6]
  tab.click(shape.title)
  point(tab, column, row)
  tab.pointer_down()
  expect text_of(tab, ".requests .figure") == "7 | 6 | 6 | 6" and tab.count(css(".granted")) == 0
  tab.pointer_up()
  expect tab.is_visible("“Seven stones” is granted. Your guest bows.")
  tab.click("Undo")
  tab.click("Redo")
  expect tab.count(css(".toast")) == 1
  tab.click("Start over")
  tab.click("Replace it")
  tab.reload()
  expect tab.is_visible(role(:tab, "Seven stones, granted")) and tab.count(css(".granted")) == 1
  expect text_of(tab, ".requests strong") == "The open hand"
}
