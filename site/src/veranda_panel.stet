// A small view from each seat, with its count of stones.
import ./picture/brush
import ./picture/camera
import ./picture/glimpse
import ./picture/rocks
import ./picture/scenery
import ./rules/grid { Point }
import ./rules/sight { Sight }
import ./rules/stones { Stone }
import ./seats
import ./studio

pub view VerandaPanel() {
  <section>
    <header>
      <h2>"From the veranda"</h2>
      <span>"Choose a seat to sit"</span>
    </header>
    for sight in studio.survey.sights key sight.seat.name { <SeatButton sight={sight}/> }
  </section>
}

view SeatButton(sight: Sight) {
  live is_taken = seats.taken == sight.seat

  <button
    class="plain seat"
    id="seat-{sight.seat.name}"
    style.--seat={scenery.color_of(sight.seat)}
    aria-pressed={@is_taken}
    on.click={if @is_taken { seats.stand_up() } else { seats.sit(sight.seat) }}
    on.pointerenter={seats.consider(sight.seat)}
    on.pointerleave={seats.consider(none)}
    on.focus={seats.consider(sight.seat)}
    on.blur={seats.consider(none)}
  >
    <Glimpse sight={sight} stones={studio.current.stones}/>
    <span class="caption">
      <span class="name">{sight.seat.title}</span>
      <strong>"{sight.seen_count()} of {sight.is_seen.size} seen"</strong>
    </span>
  </button>
}

// A hidden stone is drawn in the seat's color, on top of whatever hides it.
view Glimpse(sight: Sight, stones: [Stone]) {
  live viewpoint = camera.from_seat(sight.seat, stones)
  live floor = brush.floor().map(point => @viewpoint.project(point))
  live strip = glimpse.strip_around(stones, @viewpoint)

  <svg
    viewBox="{@strip.corner.x} {@strip.corner.y} {@strip.size.x} {@strip.size.y}"
    aria-hidden="true"
  >
    <polygon class="boards" points={listed(glimpse.boards(@viewpoint))}/>
    <polygon class="floor" points={listed(@floor)}/>
    for stone in rocks.farthest_first(stones, @viewpoint) key stone.cell {
      <polygon class="stone" points={listed(rocks.silhouette(stone, @viewpoint))}/>
    }
    for i, stone in stones key stone.cell {
      if sight.is_seen.get(i) == false {
        <polygon class="hidden" points={listed(rocks.silhouette(stone, @viewpoint))}/>
      }
    }
  </svg>
}

fn listed(places: [Point]) -> Text {
  places.map(place => "{place.x.to_fixed(0)},{place.y.to_fixed(0)}").join(" ")
}
