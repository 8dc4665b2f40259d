// Getting round the page on a small screen, where a swipe on the picture can't scroll.
import test_tabs { BrowserTab, css }
import ./player { arrive, canvas, has_saved, spot_of }
import ./rules/samples { empty, one_stone }

with test_tabs

const sideways_phones = [(844, 390), (667, 375), (568, 320)]

fn arrive_by_touch(width: Int, height: Int) -> BrowserTab {
  arrive(saved: one_stone, size: (width, height), has_touch: true)
}

fn scrolled(tab: BrowserTab) -> F64 { -tab.bounding_box(css("html")).y }

// `x`, `from` and `to` are measured from the screen's corner.
fn swipe(tab: BrowserTab, x: F64, from: F64, to: F64) {
  tab.finger_down(css("html"), x, scrolled(tab) + from)
  tab.finger_move(css("html"), x, scrolled(tab) + to)
  tab.finger_up()
}

// Swipes until the target is wholly on the screen, at 44 pixels from its left edge.
fn swipe_to(tab: BrowserTab, target: Str, height: Int) {
  middle = F64(height) / 2.0
  loop {
    box = tab.bounding_box(target)
    if box.y >= 0.0 and box.y + box.height <= F64(height) { return }
    before = scrolled(tab)
    swipe(tab, 44.0, middle, if box.y < 0.0 { middle + 100.0 } else { middle - 100.0 })
    expect scrolled(tab) != before and has_saved(tab, one_stone)
  }
}

test "on a sideways phone, swipes lead to every control and back, and leave the garden alone" {
  set_time_limit(120s)
  (width, height) = each(sideways_phones)
  tab = arrive_by_touch(width, height)
  for is_seated in [false, true] {
    if is_seated { tab.tap(css("#seat-left")) }
    for target in [css(".tools"), "Undo", css(".gardener"), css("h1")] {
      swipe_to(tab, target, height)
    }

    expect tab.bounding_box(canvas()).height <= F64(height)
    expect not tab.overflows_horizontally(css("html"))
  }

  swipe_to(tab, "Undo", height)
  swipe_to(tab, "Stand up", height)
  tab.tap("Stand up")
  expect not tab.is_visible("Stand up") and has_saved(tab, one_stone) and tab.is_disabled("Undo")
}

test "on a sideways phone, a finger drags a stone up and down the gravel without scrolling" {
  set_time_limit(120s)
  (width, height) = each(sideways_phones)
  tab = arrive_by_touch(width, height)
  tab.scroll_by(canvas(), 0.0, tab.bounding_box(canvas()).y)
  before = scrolled(tab)
  for (from, to, cell) in [(11, 3, 87), (3, 13, 337)] {
    (start, end) = (spot_of(tab, 12, from), spot_of(tab, 12, to))
    tab.finger_down(canvas(), start.x, start.y)
    tab.finger_move(canvas(), end.x, end.y)
    tab.finger_up()
    expect has_saved(tab, "{empty}-T{cell}") and scrolled(tab) == before
  }
}

test "on upright phones and in large windows, the picture is as wide as its column" {
  set_time_limit(120s)
  tab = arrive_by_touch(390, 844)
  for (width, height, picture_width) in [
    (390, 844, 366.0),
    (360, 640, 336.0),
    (768, 1024, 744.0),
    (1366, 650, 801.0),
    (1400, 900, 1004.0),
    (1920, 1080, 1446.0),
  ] {
    tab.resize(width, height)
    box = tab.bounding_box(canvas())
    expect box.width == picture_width and (box.height - picture_width / 1.5).abs() < 0.1
  }
}

// A browser gives the picture a touch that only comes this near it.
const finger_radius = 16.0
const thumb_room = 44.0

// Each side of where the layout changes, and then evenly up to a large window.
const widths = [544, 545, 896, 897, 992, 993] + List.filled_by(16, i => 360 + 70 * i)
const heights = [320, 340, 360, 375, 390, 412, 450, 500, 560, 640, 720, 900]

test "on any screen the whole picture fits, and however it's scrolled there's room to swipe" {
  set_time_limit(240s)
  tab = arrive_by_touch(360, 320)
  for width in widths {
    for height in heights {
      tab.resize(width, height)
      box = tab.bounding_box(canvas())
      expect box.height <= F64(height) and not tab.overflows_horizontally(css("html"))
      expect (box.width - 1.5 * box.height).abs() < 0.1
      beside = max(box.x, F64(width) - box.x - box.width)

      // It leaves the least room above or below when it's scrolled to the middle.
      above = (F64(height) - box.height) / 2.0
      expect max(beside, above) >= thumb_room + finger_radius
    }
  }
}

test "where the only room is above or below the picture, a swipe there scrolls" {
  set_time_limit(120s)
  (width, height) = each((360, 320), (420, 400), (700, 600))
  tab = arrive_by_touch(width, height)
  box = tab.bounding_box(canvas())
  tab.scroll_by(canvas(), 0.0, box.y - (F64(height) - box.height) / 2.0)
  before = scrolled(tab)
  swipe(tab, F64(width) / 2.0, F64(height) - thumb_room, F64(height) / 2.0)
  expect scrolled(tab) > before and has_saved(tab, one_stone)
}
