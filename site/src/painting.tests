import test_tabs { css, wait }
import ./pixels { color_at }
import ./player { arrive, canvas, spot_of, stroke }

with test_tabs

test "a picture that's been repainted in parts matches one that's painted afresh" {
  set_time_limit(120s)
  tab = arrive()
  stroke(tab, "Moss", [(2, 10), (6, 12), (9, 10)])
  stroke(tab, "Tall", [(13, 11), (17, 13), (5, 10)])
  stroke(tab, "Clear", [(20, 8)])
  wait(1s)

  // This one is painted by itself, and its shadow reaches well beyond its own cell.
  stroke(tab, "Tall", [(17, 13)])
  tab.hover(css("h1"))
  wait(1s)
  spots = List.filled_by(40, i => spot_of(tab, 3 + i % 20, 9 + i / 20 * 3))
    + [spot_of(tab, 19, 13, height: -32.0)]
  before = spots.map(spot => color_at(tab, spot))
  tab.reload()
  tab.type("Steps taken", "0")
  tab.hover(css("h1"))
  wait(1s)
  for i, spot in spots { expect (color_at(tab, spot).r - before[i].r).abs() <= 3 }
}

test "the picture stays sharp on a denser screen" {
  set_time_limit(120s)
  tab = arrive()
  tab.resize(424, 740)
  wait(1s)
  expect tab.attribute(canvas(), "width") == "400"
  tab.resize(424, 700, pixel_ratio: 2.0)
  wait(1s)
  expect tab.attribute(canvas(), "width") == "800"
}
