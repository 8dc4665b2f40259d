// What guests ask of the view from the veranda. All of it is optional.
import json { Json }
import ./garden { Garden }
import ./islands
import ./sight { Seat, Sight }

pub table Request | title: Str        | guest: Str    | wish: Str {
  seven_stones    | "Seven stones"    | "the abbot"   | "Set seven stones so that, wherever I sit, just one of them is hidden."
  open_hand       | "The open hand"   | "a child"     | "Five stones on one island, and I want to see them all from every seat."
  secret          | "The secret"      | "a poet"      | "Keep just one stone that none of the three seats can see."
  leaving         | "Taking leave"    | "a traveler"  | "Five stones. As I move from left to right, let me see five, then four, then three."
  mother          | "Mother and cubs" | "a painter"   | "Four stones that are only one from the middle seat, and four again from either side."
  ryoanji         | "Ryōan-ji"        | "an old monk" | "Fifteen stones on five islands, and fourteen in view from every seat."
}

pub Request is Json

// One thing that a request asks for, and how the garden compares.
pub data Condition { label: Text, wanted: Int, actual: Int }

pub fn Condition.is_met(self) -> Bool { @actual == @wanted }

// The figures that the requests are about. `stones_by_island` has how many stones stand on each
// island, which is 0 for one that's all moss or slabs.
pub type Survey {
  pub readonly stone_count: Int,
  pub readonly stones_by_island: List<Int>,
  pub readonly sights: List<Sight>,
}
  // There's a sight from each seat, from left to right, and each has an answer for every stone.
  claim @sights.size == 3
  claim every i, sight in @sights { Int(sight.seat) == i and sight.is_seen.size == @stone_count }

pub fn survey(garden: Garden) -> Survey {
  claim result.stone_count == garden.stones.size
  claim result.stones_by_island.size == islands.islands_of(garden).size
  claim every i, island in islands.islands_of(garden) {
    (result.stones_by_island[i] > 0) == any stone in garden.stones { island.has(stone.cell) }
  }

  claim every seat: Seat { result.sights[Int(seat)].is_of(garden.stones, seat) }

  Survey {
    stone_count: garden.stones.size,
    stones_by_island: islands.islands_of(garden)
      .map(island => garden.stones.count(stone => island.has(stone.cell))),
    sights: sight.look_from_each_seat(garden.stones),
  }
}

pub fn Request.conditions(self, survey: Survey) -> List<Condition> {
  match self {
    :seven_stones => [survey.stones(7)] + survey.in_view([6, 6, 6])
    :open_hand => [survey.stones(5), survey.islands(1)] + survey.in_view([5, 5, 5])
    :secret => [survey.secrets(1)]
    :leaving => [survey.stones(5)] + survey.in_view([5, 4, 3])
    :mother => [survey.stones(4)] + survey.in_view([4, 1, 4])
    :ryoanji => [survey.stones(15), survey.islands(5)] + survey.in_view([14, 14, 14])
  }
}

pub fn Request.is_met(self, survey: Survey) -> Bool {
  claim result == is_as_wished(self, survey)

  prove every sight in survey.sights {
    sight.is_seen.count_of(true) + sight.is_seen.count_of(false) == survey.stone_count
  }

  @conditions(survey).all(it => it.is_met())
}

// Each guest's wish, put as they put it. This shares nothing with the conditions.
spec fn is_as_wished(request: Request, survey: Survey) -> Bool {
  (stones, sights) = (survey.stone_count, survey.sights)
  (left, middle, right) = (sights[0].is_seen, sights[1].is_seen, sights[2].is_seen)
  islands_stood_on = survey.stones_by_island.filter(count => count > 0).size
  match request {
    :seven_stones => stones == 7 and every sight in sights { sight.is_seen.count_of(false) == 1 }
    :open_hand => stones == 5
      and islands_stood_on == 1
      and every sight in sights { not sight.is_seen.has(false) }
    :secret => survey.secret_count() == 1
    :leaving => stones == 5
      and left.count_of(true) == 5
      and middle.count_of(true) == 4
      and right.count_of(true) == 3
    :mother =>
      stones == 4 and middle.count_of(true) == 1 and not left.has(false) and not right.has(false)
    :ryoanji => stones == 15
      and islands_stood_on == 5
      and every sight in sights { sight.is_seen.count_of(true) == 14 }
  }
}

spec fn Survey.secret_count(self) -> Int {
  range_list(0, @stone_count).count(i => every sight in @sights { sight.is_seen.get(i) == false })
}

fn Survey.stones(self, wanted: Int) -> Condition {
  Condition { label: "Stones", wanted, actual: @stone_count }
}

fn Survey.islands(self, wanted: Int) -> Condition {
  Condition { label: "Islands with stones", wanted, actual: @stones_by_island.count(it => it > 0) }
}

fn Survey.secrets(self, wanted: Int) -> Condition {
  claim result.wanted == wanted and result.actual == @secret_count()

  is_secret = List.filled_by(@stone_count, i => @sights.all(sight => not sight.is_seen[i]))
  Condition { label: "Hidden from every seat", wanted, actual: is_secret.count(it => it) }
}

fn Survey.in_view(self, wanted: [Int]) -> List<Condition> {
  @sights.map(sight => Condition {
    label: "Seen from the {sight.seat.name}",
    wanted: wanted[Int(sight.seat)],
    actual: sight.seen_count(),
  })
}
