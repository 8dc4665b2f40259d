// Where the player is sitting on the veranda, if they aren't standing over the garden.
import ./hand
import ./rules/sight { Seat }
import ./studio

// The seat that the player is sitting in, and the one that only has the pointer or the focus.
pub var taken: Seat? = none
pub var considered: Seat? = none

pub fn sit(seat: Seat) {
  studio.finish()
  hand.point_at(none)
  @taken = seat
}

// After the last seat, the player stands up again.
pub fn sit_in_next() {
  next = if @taken is some(seat) { Int(seat) + 1 } else { 0 }
  sit(Seat.all.get(next) else return stand_up())
}

pub fn stand_up() { @taken = none }
pub fn consider(seat: Seat?) { @considered = seat }
