// A second click on a dialog's button, which lands on the picture once the dialog has gone.
import test_tabs { BrowserTab, css, wait }
import vectors { vec2 }
import ./rules/grid { Point }
import ./visitor { arrive_with, canvas, has_saved, is_asking, tally }

with test_tabs

const one_stone = "g19-s1-g380-T287"

fn arrive_at(address: Str) -> BrowserTab {
  tab = arrive_with(one_stone, address)
  tab.resize(1400, 900)
  tab
}

// Places are measured from the window's corner.
fn middle_of(tab: BrowserTab, target: Str) -> Point {
  box = tab.bounding_box(target)
  vec2(box.x + box.width / 2.0, box.y + box.height / 2.0)
}

fn press_picture(tab: BrowserTab, place: Point) {
  box = tab.bounding_box(canvas())
  tab.point_at(canvas(), place.x - box.x, place.y - box.y)
  tab.pointer_down()
  tab.pointer_up()
}

fn click_twice(tab: BrowserTab, button: Str) -> Point {
  place = middle_of(tab, button)
  tab.click(button)
  wait(150ms)
  press_picture(tab, place)
  place
}

test "a double click on Cancel sets no stone, but a click there a second later does" {
  set_time_limit(120s)
  tab = arrive_at("/")
  tab.click("Start over")
  place = click_twice(tab, "Cancel")
  expect has_saved(tab, one_stone) and tab.is_disabled("Undo")
  wait(1s)
  press_picture(tab, place)
  expect has_saved(tab, "{one_stone}-N344")
}

test "a double click on Replace it leaves an empty courtyard, and one step to undo" {
  set_time_limit(120s)
  tab = arrive_at("/")
  tab.click("Start over")
  _ = click_twice(tab, "Replace it")
  expect has_saved(tab, "g19-s1-g380")
  tab.click("Undo")
  expect has_saved(tab, one_stone)
}
