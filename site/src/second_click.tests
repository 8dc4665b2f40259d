// A second click on a dialog's button, which lands on the picture once the dialog has gone.
import test_tabs { BoundingBox, BrowserTab, css, wait }
import vectors { vec2 }
import ./player { arrive, canvas, has_saved, is_asking, saved_text, tally }
import ./rules/grid { Point }
import ./rules/samples { empty, one_stone }

with test_tabs

fn arrive_at(address: Str) -> BrowserTab {
  arrive(address: address, saved: one_stone, size: (1400, 900))
}

// Places are measured from the window's corner.
fn middle_of(tab: BrowserTab, target: Str) -> Point {
  box = tab.bounding_box(target)
  vec2(box.x + box.width / 2.0, box.y + box.height / 2.0)
}

fn press_picture(tab: BrowserTab, place: Point) {
  box = tab.bounding_box(canvas())
  tab.point_at(canvas(), place.x - box.x, place.y - box.y)
  tab.pointer_down()
  tab.pointer_up()
}

fn click_twice(tab: BrowserTab, button: Str) -> Point {
  place = middle_of(tab, button)
  tab.click(button)
  wait(150ms)
  press_picture(tab, place)
  place
}

test "a double click on Cancel sets no stone, but a click there a second later does" {
  set_time_limit(120s)
  tab = arrive_at("/")
  tab.click("Start over")
  place = click_twice(tab, "Cancel")
  expect has_saved(tab, one_stone) and tab.is_disabled("Undo")
  wait(1s)
  press_picture(tab, place)
  expect has_saved(tab, "{one_stone}-N344")
}

test "a button shields its place even if a key pressed it" {
  set_time_limit(120s)
  tab = arrive_at("/")
  tab.click("Start over")
  place = middle_of(tab, "Cancel")
  tab.press("enter")
  wait(150ms)
  press_picture(tab, place)
  expect not is_asking(tab) and has_saved(tab, one_stone)
  wait(1s)
  press_picture(tab, place)
  expect has_saved(tab, "{one_stone}-N344")
}

test "a double click on Replace it leaves an empty courtyard, and one step to undo" {
  set_time_limit(120s)
  tab = arrive_at("/")
  tab.click("Start over")
  _ = click_twice(tab, "Replace it")
  expect has_saved(tab, empty)
  tab.click("Undo")
  expect has_saved(tab, one_stone)
}

// The picture is behind every dialog's buttons in a window this large.
fn arrive_with_slabs(address: Str) -> BrowserTab {
  tab = arrive_at(address)
  tab.resize(2200, 1300)
  tab.type("Steps taken", "0")
  tab.click("Slab")
  tab
}

fn lays_a_slab(tab: BrowserTab, press: fn()) -> Bool {
  before = (saved_text(tab), tab.address())
  press()
  if (saved_text(tab), tab.address()) == before { return false }
  tab.click("Undo")
  true
}

// Places just inside each edge of a box, or just outside if `margin` is more than nothing.
fn edges_of(box: BoundingBox, margin: F64) -> List<Point> {
  half = vec2(box.width, box.height) / 2.0
  (across, down) = (vec2(half.x + margin, 0.0), vec2(0.0, half.y + margin))
  [across, -across, down, -down].map(offset => vec2(box.x, box.y) + half + offset)
}

test "whichever button closes a dialog, just its place is ignored, and just for half a second" {
  set_time_limit(240s)
  (address, opener) = each(
    ("/", "Start over"),
    ("/?garden=g19-s1-g380-L43", "Keep this instead"),
    ("/", "How it works"),
  )

  tab = arrive_with_slabs(address)
  tab.click(opener)
  for i, button in tab.texts(css("dialog button")) {
    if i > 0 { tab.click(opener) }
    (box, middle) = (tab.bounding_box(button), middle_of(tab, button))
    tab.click(button)
    expect not is_asking(tab)
    for place in edges_of(box, -1.0) {
      expect not lays_a_slab(tab, () => press_picture(tab, place))
    }

    for place in edges_of(box, 2.0) { expect lays_a_slab(tab, () => press_picture(tab, place)) }
    wait(480ms)
    expect not lays_a_slab(tab, () => press_picture(tab, middle))
    expect lays_a_slab(tab, () => tab.press_in(canvas(), "enter"))
    wait(40ms)
    expect lays_a_slab(tab, () => press_picture(tab, middle))
  }
}

test "the second of two taps neither sets a stone nor calls the gardener" {
  set_time_limit(120s)
  tab = arrive_at("/")
  tab.type("Steps taken", "0")
  for tool in ["Low", "Rake here"] {
    tab.click(tool)
    tab.click("Start over")
    (place, box) = (middle_of(tab, "Cancel"), tab.bounding_box(canvas()))
    tab.tap("Cancel")
    tab.finger_down(canvas(), place.x - box.x, place.y - box.y)
    tab.finger_up()
    expect has_saved(tab, one_stone) and tab.is_visible("He's waiting at the gate.")
  }
}

test "after Escape has closed a dialog, a press counts at once" {
  set_time_limit(120s)
  tab = arrive_at("/")
  tab.click("Start over")
  place = middle_of(tab, "Cancel")
  tab.press("escape")
  press_picture(tab, place)
  expect tally(tab) == "2 stones, 2 islands"
}
