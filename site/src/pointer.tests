import test_tabs
import ./pixels { looks }
import ./player {
  arrive, arrive_at_empty, canvas, has_saved, link_to, point, saved_garden, spot_of, stroke, tally,
}
import ./rules/garden { Cover }
import ./rules/grid
import ./rules/samples { empty, one_stone }
import ./rules/stones { Shape, Stone }
import ./toolbar

with test_tabs

test "moss joins two stones into one island, and clearing it parts them" {
  set_time_limit(120s)
  tab = arrive_at_empty()
  stroke(tab, "Low", [(6, 8)])
  stroke(tab, "Tall", [(14, 8)])
  expect tally(tab) == "2 stones, 2 islands" and looks(tab, 14, 8) == :stone
  stroke(tab, "Moss", [(6, 8), (14, 8)])
  expect tally(tab) == "2 stones, 1 island" and looks(tab, 10, 8) == :moss
  stroke(tab, "Clear", [(10, 8)])
  expect tally(tab) == "2 stones, 2 islands" and looks(tab, 10, 8) == :gravel
}

test "a slab is drawn where it's laid, and goes when it's cleared" {
  set_time_limit(120s)
  tab = arrive_at_empty()
  stroke(tab, "Slab", [(10, 8)])
  expect tally(tab) == "0 stones, 1 island" and looks(tab, 10, 8) == :stone
  stroke(tab, "Clear", [(10, 8)])
  expect tally(tab) == "0 stones, 0 islands" and looks(tab, 10, 8) == :gravel
}

test "a stone can be dragged by its top" {
  set_time_limit(120s)
  tab = arrive_at_empty()
  stroke(tab, "Tall", [(6, 8)])
  point(tab, 6, 8, height: 110.0)
  tab.pointer_down()
  point(tab, 16, 8, height: 110.0)
  tab.pointer_up()
  expect tally(tab) == "1 stone, 1 island"
  expect looks(tab, 6, 8) == :gravel and looks(tab, 16, 8) == :stone
}

test "a press at the foot of a wide stone leaves it there, though the hand slips a pixel" {
  set_time_limit(120s)
  tab = arrive_at_empty()
  stroke(tab, "Flat", [(10, 8)])
  foot = spot_of(tab, 10, 9)
  tab.point_at(canvas(), foot.x, foot.y)
  tab.pointer_down()
  tab.point_at(canvas(), foot.x + 1.0, foot.y)
  tab.pointer_up()
  expect has_saved(tab, "{empty}-F210")
}

test "a stone goes just as far as the hand does, by whichever of its cells it's held" {
  set_time_limit(240s)
  tab = arrive_at_empty()
  for shape in Shape.all {
    stroke(tab, shape.title, [(10, 8)])
    stone = Stone { shape, cell: grid.cell_at(10, 8) }
    for held in stone.footprint() {
      (column, row) = (grid.column_of(held), grid.row_of(held))
      stroke(tab, shape.title, [(column, row), (column + 1, row)])
      expect saved_garden(tab).stones == [Stone { shape, cell: grid.cell_at(11, 8) }]

      // The keys take over where the pointer is, and carry it back.
      point(tab, 0, 0)
      point(tab, column + 1, row)
      for key in ["enter", "left", "enter"] { tab.press(key) }
      expect saved_garden(tab).stones == [stone]
    }

    tab.click("Start over")
    tab.click("Replace it")
  }
}

test "clearing from the top of a stone goes on under the pointer, and not along the stone's row" {
  set_time_limit(120s)
  tab = arrive_at_empty()
  stroke(tab, "Moss", [(8, 6), (12, 6)])
  stroke(tab, "Moss", [(8, 8), (12, 8)])
  stroke(tab, "Tall", [(5, 8)])
  stroke(tab, "Clear", [(5, 6), (15, 6)])
  expect looks(tab, 10, 8) == :moss and looks(tab, 10, 6) == :gravel
  expect tally(tab) == "0 stones, 1 island"
}

// Moss covers rows 4 to 9, and the stone is in row 8. Each stroke begins on its body or its foot.
test "a stroke that begins on a stone changes just the ground that the pointer passes over" {
  set_time_limit(240s)
  for (letter, rows) in [("T", [6, 8]), ("M", [7, 9])] {
    tab = arrive(address: link_to("g100-m150-g150-{letter}205"))
    tab.click("Keep this instead")

    // The second of these gardens takes the place of the first.
    if letter == "M" { tab.click("Replace it") }
    before = saved_garden(tab)
    for row in rows {
      for cover in [Cover.gravel, Cover.slab] {
        var wanted = copy before
        for column in 5..=12 { wanted.lay(grid.cell_at(column, row), cover) }
        stroke(tab, toolbar.title_of(:arrange(:lay(cover))), [(5, row), (12, row)])
        expect saved_garden(tab).covers == wanted.covers
        tab.click("Undo")
      }

      // A slip of the hand isn't a stroke.
      tab.click("Clear")
      spot = spot_of(tab, 5, row)
      tab.point_at(canvas(), spot.x, spot.y)
      tab.pointer_down()
      tab.point_at(canvas(), spot.x + 3.0, spot.y + 3.0)
      tab.pointer_up()
      expect saved_garden(tab).covers == before.covers and saved_garden(tab).stones.is_empty()
      tab.click("Undo")
    }

    tab.close()
  }
}

test "a stone that's refused says why, and a press on the wall sets nothing" {
  set_time_limit(120s)
  tab = arrive_at_empty()
  stroke(tab, "Tall", [(19, 0)])
  expect tab.is_visible("The gardener needs the gate's threshold kept clear.")
  point(tab, 5, 0, height: 80.0)
  tab.pointer_down()
  tab.pointer_up()
  tab.right_click(canvas())
  expect tally(tab) == "0 stones, 0 islands"
}

test "a stone is refused if another is in its way, or there are fifteen already" {
  set_time_limit(120s)
  tab = arrive(address: link_to(one_stone))
  stroke(tab, "Flat", [(13, 11)])
  expect tab.is_visible("There's another stone in the way.") and tally(tab) == "1 stone, 1 island"
  tab.visit(link_to(empty + List.filled_by(15, i => "-L{50 + i}").join("")))
  stroke(tab, "Low", [(7, 10)])
  expect tab.is_visible("Fifteen stones are as many as this garden holds.")
  expect tally(tab) == "15 stones, 1 island"
}

test "a second finger is ignored, and a touch that's interrupted is taken back" {
  set_time_limit(120s)
  tab = arrive(has_touch: true)
  tab.click("Start over")
  (first, second) = (spot_of(tab, 6, 8), spot_of(tab, 16, 8))
  tab.finger_down(canvas(), first.x, first.y)
  tab.finger_down(canvas(), second.x, second.y, finger: 2)
  tab.finger_up(finger: 2)
  expect tally(tab) == "1 stone, 1 island"
  tab.cancel_touch()
  expect tally(tab) == "0 stones, 0 islands"
  tab.tap(canvas())
  expect tally(tab) == "1 stone, 1 island"
}
