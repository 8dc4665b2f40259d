// What guests ask of the view from the veranda. All of it is optional.
import json { Json }
import ./garden { Garden }
import ./islands
import ./sight { Seat, Sight }

pub table Request | title: Str        | guest: Str    | wish: Str {
  seven_stones    | "Seven stones"    | "the abbot"   | "Set seven stones so that, wherever I sit, just one of them is hidden."
  open_hand       | "The open hand"   | "a child"     | "Five stones on one island, and I want to see them all from every seat."
  secret          | "The secret"      | "a poet"      | "Keep just one stone that none of the three seats can see."
  leaving         | "Taking leave"    | "a traveler"  | "Five stones. As I move from left to right, let me see five, then four, then three."
  mother          | "Mother and cubs" | "a painter"   | "Four stones that are only one from the middle seat, and four again from either side."
  ryoanji         | "Ryōan-ji"        | "an old monk" | "Fifteen stones on five islands, and fourteen in view from every seat."
}

pub Request is Json

// One thing that a request asks for, and how the garden compares.
pub data Condition { label: Text, wanted: Int, actual: Int }

pub fn Condition.is_met(self) -> Bool { @actual == @wanted }

// The figures that the requests are about. `sights` has one for each seat.
pub data Survey { stone_count: Int, island_count: Int, sights: List<Sight> }

pub fn survey(garden: Garden) -> Survey {
  Survey {
    stone_count: garden.stones.size,
    island_count: islands.islands_of(garden).size,
    sights: sight.look_from_each_seat(garden.stones),
  }
}

pub fn Request.conditions(self, survey: Survey) -> List<Condition> {
  match self {
    :seven_stones => [survey.stones(7)] + survey.in_view([6, 6, 6])
    :open_hand => [survey.stones(5), survey.islands(1)] + survey.in_view([5, 5, 5])
    :secret => [survey.secrets(1)]
    :leaving => [survey.stones(5)] + survey.in_view([5, 4, 3])
    :mother => [survey.stones(4)] + survey.in_view([4, 1, 4])
    :ryoanji => [survey.stones(15), survey.islands(5)] + survey.in_view([14, 14, 14])
  }
}

pub fn Request.is_met(self, survey: Survey) -> Bool { @conditions(survey).all(it => it.is_met()) }

fn Survey.stones(self, wanted: Int) -> Condition {
  Condition { label: "Stones", wanted, actual: @stone_count }
}

fn Survey.islands(self, wanted: Int) -> Condition {
  Condition { label: "Islands", wanted, actual: @island_count }
}

fn Survey.secrets(self, wanted: Int) -> Condition {
  is_secret = List.filled_by(@stone_count, i => @sights.all(sight => not sight.is_seen[i]))
  Condition { label: "Hidden from every seat", wanted, actual: is_secret.count(it => it) }
}

fn Survey.in_view(self, wanted: [Int]) -> List<Condition> {
  @sights.map(sight => Condition {
    label: "Seen from the {sight.seat.name}",
    wanted: wanted[Int(sight.seat)],
    actual: sight.seen_count(),
  })
}
