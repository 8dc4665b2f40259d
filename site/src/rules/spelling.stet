// A garden as a short text, for saving it and for putting it in a link.
//
// The text is words joined by dashes, and each word is a letter and a number. A small letter is a
// run of that many cells with one cover. A capital is a stone on that cell. So "g19-s1-g380-T287"
// is bare gravel, apart from the threshold and one tall stone.
import ./garden { Cover, Garden }
import ./grid { Cell, cell_count }
import ./stones { Shape, Stone }

table cover_letter(cover: Cover) -> Str {
  :gravel => "g"
  :moss   => "m"
  :slab   => "s"
}

table shape_letter(shape: Shape) -> Str {
  :low      => "L"
  :leaning  => "N"
  :tall     => "T"
  :flat     => "F"
  :mountain => "M"
}

type Length = Int where 0 <= it <= cell_count
type Word = run(Cover, Length) | stone(Stone)

// Whatever garden is saved or sent, it's read back as it was.
pub proof fn reads_back(garden: Garden) {
  claim read(spell(garden)) == garden

  adds_up(words_of(garden))
}

pub fn spell(garden: Garden) -> Text {
  claim never panics

  spell_words(words_of(garden))
}

pub fn read(text: Str) -> Garden? {
  claim never panics

  words = try read_words(text)
  proof adds_up(words)

  // The runs are added up before any is laid out, so a long link can't use much memory.
  if words.sum(length_of) != cell_count { return none }
  rebuild(words.flat_map(covers_in), words.flat_map(stones_in))
}

fn spell_words(words: [Word]) -> Text {
  claim if words.size > 0 { spells(result, words) }

  words.map(spell_word).join("-")
}

fn read_words(text: Str) -> List<Word>? {
  claim every words: List<Word> {
    if spells(text, words) { result == words }
  }

  var found = List<Word>()
  parts = text.split('-').list()
  for at, part in parts {
    invariant found.size == at and every i, word in found { read_word(parts[i]) == word }

    found.push(try read_word(part))
  }

  found
}

fn words_of(garden: Garden) -> List<Word> {
  claim result.flat_map(covers_in) == garden.covers and result.flat_map(stones_in) == garden.stones

  var words = List<Word>(), start = 0
  for cell, cover in garden.covers {
    invariant start <= cell and (cell < cell_count or start == cell)
    invariant words.flat_map(covers_in) == garden.covers[..start]
    invariant words.flat_map(stones_in).is_empty()
    invariant every at in start..cell { garden.covers[at] == garden.covers.get(cell) }

    if garden.covers.get(cell + 1) == cover { continue }
    words.push(:run(cover, cell + 1 - start))
    start = cell + 1
  }

  for stone in garden.stones {
    invariant words.flat_map(covers_in) == garden.covers

    words.push(:stone(stone))
  }

  words
}

fn length_of(word: Word) -> Length {
  if word is :run(_, length) { length } else { 0 }
}

fn covers_in(word: Word) -> List<Cover> {
  if word is :run(cover, length) { List.filled(length, cover) } else { [] }
}

fn stones_in(word: Word) -> List<Stone> {
  if word is :stone(stone) { [stone] } else { [] }
}

fn spell_word(word: Word) -> Text {
  claim read_word(result) == word and not result.has('-')

  match word {
    :run(cover, length) => "{cover_letter(cover)}{length}"
    :stone(stone) => "{shape_letter(stone.shape)}{stone.cell}"
  }
}

fn read_word(text: Str) -> Word? {
  letter = text.first_bytes(1)
  number = try text[letter.size..].parse_digits(10)
  if Cover.all.first_where(it => cover_letter(it) == letter) is some(cover) {
    return Word.run(cover, try Length.of(number))
  }

  shape = try Shape.all.first_where(it => shape_letter(it) == letter)
  Word.stone(Stone { shape, cell: try Cell.of(number) })
}

// The garden is rebuilt a piece at a time, so no text can make one that a player couldn't have.
fn rebuild(covers: [Cover], stones: [Stone]) -> Garden? {
  proved require covers.size == cell_count
  claim every garden: Garden {
    if garden.covers == covers and garden.stones == stones { result == garden }
  }

  var rebuilt = Garden()
  for cell, cover in covers { rebuilt.lay(cell, cover) }
  for stone in stones {
    rebuilt.set_stone(stone) catch _ { return none }
  }

  rebuilt
}

// Whether a text reads as these words, in this order.
spec fn spells(text: Str, words: [Word]) -> Bool {
  text.parts('-').size == words.size
    and every i, word in words { read_word(text.parts('-')[i]) == word }
}

proof fn adds_up(words: [Word]) {
  claim words.flat_map(covers_in).size == words.sum(length_of)

  if words.size > 0 { adds_up(words[..words.size - 1]) }
}
