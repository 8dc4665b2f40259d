test "a cell is found where it's drawn" (cell: grid.Cell) {
  place = Camera.overhead.project(grid.center_of(cell))
  expect 0.0 < place.x < frame_width and 0.0 < place.y < frame_height
  expect (ground_at(place) - grid.center_of(cell)).length() < 0.001
}
