import ./grid { cell_at }
import ./samples { garden_of }

test "an empty courtyard has no islands" { expect islands_of(Garden()).is_empty() }

test "moss and slabs join stones into one island" {
  var garden = garden_of([(:low, 3, 4), (:flat, 7, 4)])
  expect islands_of(garden).map(it => it.size).sorted() == [1, 7]
  garden.lay(cell_at(4, 4), :moss)
  expect islands_of(garden).size == 2
  garden.lay(cell_at(5, 4), :slab)
  expect islands_of(garden).map(it => it.size) == [10]
}
