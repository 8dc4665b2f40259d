// A garden as a short text, for saving it and for putting it in a link.
//
// The text is words joined by dashes, and each word is a letter and a number. A small letter is a
// run of that many cells with one cover. A capital is a stone on that cell. So "g19-s1-g380-T287"
// is bare gravel, apart from the threshold and one tall stone.
import ./garden { Cover, Garden }
import ./grid { Cell, cell_count }
import ./stones { Shape, Stone }

table cover_letter(cover: Cover) -> Str {
  :gravel => "g"
  :moss   => "m"
  :slab   => "s"
}

table shape_letter(shape: Shape) -> Str {
  :low      => "L"
  :leaning  => "N"
  :tall     => "T"
  :flat     => "F"
  :mountain => "M"
}

pub fn spell(garden: Garden) -> Text {
  var words = List<Text>(), start = 0
  for cell, cover in garden.covers {
    if garden.covers.get(cell + 1) == cover { continue }
    words.push("{cover_letter(cover)}{cell + 1 - start}")
    start = cell + 1
  }

  (words + garden.stones.map(stone => "{shape_letter(stone.shape)}{stone.cell}")).join("-")
}

// The garden is rebuilt a piece at a time, so no text can make one that a player couldn't have.
pub fn read(text: Str) -> Garden? {
  var garden = Garden(), laid = 0
  for word in text.split('-') {
    letter = word.first_bytes(1)
    number = try word[letter.size..].parse_digits(10)
    if Cover.all.first_where(it => cover_letter(it) == letter) is some(cover) {
      if number > cell_count - laid { return none }
      for cell in laid..laid + number { garden.lay(cell, cover) }
      laid += number
    } else {
      shape = try Shape.all.first_where(it => shape_letter(it) == letter)
      garden.set_stone(Stone { shape, cell: try Cell.of(number) }) catch _ { return none }
    }
  }

  if laid == cell_count { garden } else { none }
}
