import test_tabs { BrowserTab, TestColor, css, wait }
import ./player {
  arrive, arrive_at_empty, canvas, link_to, point, scale_of, seat_counts, set_stones, spot_of,
  stroke, tally, text_of,
}
import ./rules/samples { empty }
import ./rules/sight { Seat }

with test_tabs

test "each seat counts the stones that it can see, and marks the ones that it can't" {
  set_time_limit(120s)
  tab = arrive_at_empty()
  expect seat_counts(tab) == "0 of 0 seen | 0 of 0 seen | 0 of 0 seen"

  // Column 4 is almost straight ahead of the left seat.
  set_stones(tab, [(:low, 4, 5), (:tall, 4, 11), (:flat, 20, 3)])
  expect seat_counts(tab) == "2 of 3 seen | 3 of 3 seen | 3 of 3 seen"
  expect tab.count(css("#seat-left .hidden")) == 1 and tab.count(css(".seat .hidden")) == 1
  expect tab.count(css("#seat-right .stone")) == 3
  stroke(tab, "Low", [(4, 11), (8, 11)])
  expect seat_counts(tab) == "3 of 3 seen | 3 of 3 seen | 3 of 3 seen"
}

test "a player sits on a cushion, where nothing can be set, and stands to use a tool" {
  set_time_limit(120s)
  tab = arrive_at_empty()
  size = tab.bounding_box(canvas())
  tab.point_at(canvas(), size.width * 0.775, size.height * 0.92)
  tab.pointer_down()
  tab.pointer_up()
  wait(1s)
  expect tab.name_of(canvas()) == "The courtyard, from the right seat"

  // There's sky where the trees were.
  expect tab.color_at(canvas(), size.width / 2.0, size.height * 0.07).b > 150
  tab.click(canvas())
  expect tally(tab) == "0 stones, 0 islands"
  tab.click(css("#seat-left"))
  expect tab.name_of(canvas()) == "The courtyard, from the left seat"
  stroke(tab, "Tall", [(12, 8)])
  expect tally(tab) == "1 stone, 1 island" and not tab.is_visible("Stand up")
  tab.click(css("#seat-middle"))
  tab.click("Stand up")
  expect tab.name_of(canvas()) == "The courtyard"
}

test "a hidden stone gets a shut eye in the color of the seat that misses it" {
  set_time_limit(120s)
  tab = arrive_at_empty()
  set_stones(tab, [(:low, 4, 5), (:tall, 4, 11)])

  // The left seat's eye is blue, and goes above the stone and to its left.
  scale = scale_of(tab)
  top = spot_of(tab, 4, 5, height: 36.0)
  (x, y) = (top.x - 27.0 * scale, top.y - 24.0 * scale)
  for (seat, is_marked) in [("#seat-left", true), ("#seat-right", false)] {
    tab.hover(css(seat))
    wait(1s)
    expect (tab.color_at(canvas(), x, y) == TestColor { r: 63, g: 95, b: 148, a: 255 }) == is_marked
  }
}

// The line from the middle seat to a stone in column 12 is orange, and runs straight up the
// picture.
fn shows_middle_line(tab: BrowserTab) -> Bool {
  wait(1s)
  spot = spot_of(tab, 12, 11)
  any across in -8..=2 {
    color = tab.color_at(canvas(), spot.x + F64(across), spot.y)
    color.r > color.g + 30
  }
}

test "a seat shows its lines of sight to the keys, as it does to the pointer" {
  set_time_limit(120s)
  tab = arrive_at_empty()
  set_stones(tab, [(:low, 12, 5)])
  tab.hover(css("#seat-middle"))
  expect shows_middle_line(tab)
  tab.hover(css("h1"))
  tab.focus(css("#seat-left"))
  expect not shows_middle_line(tab)
  tab.press("tab")
  expect shows_middle_line(tab)
  tab.focus("Hurry")
  expect not shows_middle_line(tab)
}

// A row of pixels that the lines from all three seats cross, just in front of a stone on cell 137.
fn strip_before_stone(tab: BrowserTab) -> List<TestColor> {
  wait(1s)
  spot = spot_of(tab, 12, 5, height: -40.0)
  List.filled_by(29, i => tab.color_at(canvas(), spot.x + F64(i - 14), spot.y))
}

test "each seat's picture is the same with the focus on it as with the pointer on it" {
  set_time_limit(240s)
  tab = arrive_at_empty()
  set_stones(tab, [(:low, 12, 5)])
  tab.hover(css("h1"))
  plain = strip_before_stone(tab)
  for seat in Seat.all {
    tab.hover(css("#seat-{seat.name}"))
    pointed_at = strip_before_stone(tab)
    tab.hover(css("h1"))
    tab.focus(css("#seat-{seat.name}"))
    expect pointed_at != plain
    expect strip_before_stone(tab) == pointed_at
  }
}

test "a stone at the foot of a seat is inside its small view" {
  set_time_limit(120s)
  tab = arrive(address: link_to("{empty}-L387"))
  expect seat_counts(tab) == "1 of 1 seen | 1 of 1 seen | 1 of 1 seen"
  for seat in ["left", "middle", "right"] {
    frame = tab.bounding_box(css("#seat-{seat} svg"))
    stone = tab.bounding_box(css("#seat-{seat} .stone"))
    expect frame.x < stone.x and stone.x + stone.width < frame.x + frame.width
    expect frame.y < stone.y and stone.y + stone.height < frame.y + frame.height
  }
}

// A tall stone on cell 287 is 353 in front of the seats, and 392, 12 and -368 to their right. So
// its bearings are 0.84, 0.04 and -0.81. The seats face 0.55, 0 and -0.55, and a view is 1.84 wide,
// which puts it this far across each one.
const lone_stone = "/?garden=g400-T287"

table share_across(seat: Seat) -> F64 {
  :left   => 0.656
  :middle => 0.519
  :right  => 0.362
}

// A tall stone is a dark, bluish gray, and the gravel, the walls and the boards are all warm.
fn shows_tall_stone(tab: BrowserTab, across: F64) -> Bool {
  size = tab.bounding_box(canvas())
  color = tab.color_at(canvas(), size.width * across, size.height * 0.52)
  color.r < 160 and color.b >= color.r
}

test "each small view is drawn from its own seat" {
  set_time_limit(120s)
  tab = arrive(address: lone_stone)
  for seat in Seat.all {
    frame = tab.bounding_box(css("#seat-{seat.name} svg"))
    stone = tab.bounding_box(css("#seat-{seat.name} .stone"))
    expect ((stone.x + stone.width / 2.0 - frame.x) / frame.width).is_near(share_across(seat), 0.01)
    expect text_of(tab, "#seat-{seat.name} .name").lower_ascii() == "{seat.name} seat"
  }
}

test "the large view is drawn from the seat that's taken" {
  set_time_limit(120s)
  tab = arrive(address: lone_stone)
  tab.type("Steps taken", "0")
  for taken in Seat.all {
    tab.click(css("#seat-{taken.name}"))
    wait(1s)
    expect Seat.all.filter(seat => shows_tall_stone(tab, share_across(seat))) == [taken]
  }
}

// The corner is 0.85 to the left of the left seat, whose usual view ends at 0.37.
test "the large view widens for a stone in a corner, even while the player is sitting" {
  set_time_limit(120s)
  tab = arrive_at_empty()
  stroke(tab, "Tall", [(0, 15)])
  tab.click("Undo")
  tab.click(css("#seat-left"))
  wait(1s)
  expect not shows_tall_stone(tab, 0.07)
  tab.click("Redo")
  wait(1s)
  expect shows_tall_stone(tab, 0.07)
}

// In columns 4, 12 and 20, a tall stone hides a low one from the seat that's in line with them.
const three_pairs = "/?garden=g400-L129-T279-L137-T287-L145-T295"

test "pointing at the garden shuts an eye over each hidden stone, for just the seat that misses it" {
  set_time_limit(120s)
  tab = arrive(address: three_pairs)
  expect seat_counts(tab) == "5 of 6 seen | 5 of 6 seen | 5 of 6 seen"
  tab.type("Steps taken", "0")
  point(tab, 8, 14)
  wait(1s)
  scale = scale_of(tab)
  colors = [(63, 95, 148), (194, 86, 47), (125, 74, 124)]
  for pair, column in [4, 12, 20] {
    top = spot_of(tab, column, 5, height: 36.0)
    for seat, color in colors {
      found = tab.color_at(canvas(), top.x + F64(seat - 1) * 27.0 * scale, top.y - 24.0 * scale)
      expect ((found.r, found.g, found.b) == color) == (seat == pair)
    }
  }
}

test "a stone that shows only a sliver isn't counted, and gets that seat's shut eye" {
  set_time_limit(120s)
  for (words, column, row, height) in [
    ("T338-N15", 15, 0, 76.0),
    ("T288-L16", 16, 0, 36.0),
    ("T262-L186", 11, 7, 36.0),
    ("F237-L187", 12, 7, 36.0),
  ] {
    tab = arrive(address: link_to("{empty}-{words}"))
    expect seat_counts(tab) == "2 of 2 seen | 1 of 2 seen | 2 of 2 seen"
    expect tab.count(css("#seat-middle .hidden")) == 1 and tab.count(css(".seat .hidden")) == 1
    point(tab, 3, 14)
    wait(1s)
    top = spot_of(tab, column, row, height: height)
    eye = tab.color_at(canvas(), top.x, top.y - 24.0 * scale_of(tab))
    expect (eye.r, eye.g, eye.b) == (194, 86, 47)
    tab.close()
  }
}

test "a small view marks the stone that's behind another" {
  set_time_limit(120s)
  tab = arrive(address: three_pairs)
  for seat in Seat.all {
    marked = tab.bounding_box(css("#seat-{seat.name} .hidden"))
    expect tab.bounding_boxes(css("#seat-{seat.name} .stone")).any(stone => {
      stone.overlaps(marked) and stone.height > 3.0 * marked.height
    })
  }
}

// The tall stone's top is 16 above the eyes and 354 away, which is 0.349 of the way down the view.
// The low one reaches from 0.497 to 0.546.
test "the large view paints a stone to its full height, and over the one that it hides" {
  set_time_limit(120s)
  tab = arrive_at_empty()
  stroke(tab, "Tall", [(12, 11)])
  stroke(tab, "Low", [(12, 5)])
  tab.click(css("#seat-middle"))
  size = tab.bounding_box(canvas())
  var pictures = List<List<TestColor>>()
  for _ in 0..3 {
    wait(1s)
    pictures.push(
      [0.34, 0.358, 0.525].map(
        down => tab.color_at(canvas(), size.width * 0.517, size.height * down)
      )
    )
    tab.click("Undo")
  }

  [both, tall_alone, neither] = pictures else panic("there are three")
  expect both == tall_alone
  expect tall_alone[0] == neither[0] and tall_alone[1] != neither[1] and tall_alone[2] != neither[2]
}

test "each cushion is its own seat" {
  set_time_limit(120s)
  tab = arrive_at_empty()
  size = tab.bounding_box(canvas())
  for (seat, across) in [("left", 0.225), ("middle", 0.5), ("right", 0.775)] {
    tab.point_at(canvas(), size.width * across, size.height * 0.92)
    tab.pointer_down()
    tab.pointer_up()
    expect tab.name_of(canvas()) == "The courtyard, from the {seat} seat"
    tab.click("Stand up")
  }
}
