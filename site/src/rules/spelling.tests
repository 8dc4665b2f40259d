import ./samples { Change, garden_after, garden_of }

test "a garden reads back as it was" (changes: List<Change>) {
  garden = garden_after(changes)
  expect read(spell(garden)) == garden
}

// Saved gardens and old links depend on this.
test "each letter keeps its meaning" {
  var garden =
    garden_of([(:low, 1, 2), (:leaning, 3, 2), (:tall, 12, 11), (:flat, 5, 5), (:mountain, 9, 5)])
  garden.lay(0, :moss)
  expect spell(garden) == "m1-g18-s1-g380-L51-N53-T287-F130-M134"
}

test "what lies under a stone is saved too" {
  var garden = Garden()
  garden.lay(130, :moss)
  garden.lay(131, :slab)
  garden.set_stone(Stone { shape: :flat, cell: 130 })
  expect spell(garden) == "g19-s1-g110-m1-s1-g268-F130" and read(spell(garden)) == garden
}

test "a text that's damaged, or that breaks the garden's rules, is no garden" {
  for text in [
    "", "g", "g399", "g401", "g400-", "g400-X3", "g400-T400", "g400-T19", "g400-T5-T5", "g400-M0",
    "é1", "g99999999999999999999",
  ] {
    expect read(text) is none
  }
}

test "any text is either refused or read as a garden that can be saved" (text: Text) {
  if read("g400-{text}") is some(garden) { expect read(spell(garden)) == garden }
  expect read("g401-{text}") is none
}
