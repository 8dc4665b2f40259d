import ./grid { cell_at }
import ./samples { garden_of }

test "an empty courtyard has no islands" { expect islands_of(Garden()).is_empty() }

test "moss and slabs join stones into one island" {
  var garden = garden_of([(:low, 3, 4), (:flat, 7, 4)])
  expect islands_of(garden).map(it => it.size).sorted() == [1, 7]
  garden.lay(cell_at(4, 4), :moss)
  expect islands_of(garden).size == 2
  garden.lay(cell_at(5, 4), :slab)
  expect islands_of(garden).map(it => it.size) == [10]
}

test "the threshold joins nothing, and gravel that's cut off is no island" {
  var garden = samples.garden_after([:ring(:moss, cell_at(8, 8))])
  garden.lay(gate - 1, :slab)
  garden.lay(gate + 1, :slab)
  expect islands_of(garden).map(it => it.size).sorted() == [1, 1, 6]
}
