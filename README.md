# Stones and Raked Gravel

A quiet courtyard in a web page. You set stones, moss and stepping slabs, and the gravel's pattern
reforms as rings that flow into furrows. Then a small gardener rakes it, working backward toward
the gate. You can sit on the veranda and watch, and six guests have optional requests about the view.

It's written in Stet, whose pages are experimental. It has only been tried in Chromium.

    stet run --watch                   # serves it at http://127.0.0.1:8080
    stet prove --thorough              # proves the claims
    stet test --thorough --scripts     # needs Chromium, and Python 3 for the scripts
    stet release                       # writes the site to site/dist

## Using it

- Choose a stone, moss or a slab, and press the gravel. Drag a stone to move it. **Clear** takes
  things away, and leaves what was under a stone for another stroke.
- The gardener's work stays, and he comes by himself to repair what you spoil. **Rake** sends him at
  once, and **Rake again** smooths everything and starts him from the gate. The slider goes to any
  moment of his present outing, and never smooths a cell that was kept from before it. His work
  isn't saved.
- **Rake here** calls him to one spot. The gravel round it is tinted, and he rakes that first. A call
  isn't a step for Undo, and isn't saved or put in a link.
- Press a cushion, or one of the three small views, to sit there. While you point at the garden, a
  hidden stone has a shut eye in the color of the seat that can't see it. Every view draws back as
  far as it takes to hold all the stones. Point at a small view, or Tab to it, for its lines of sight.
- The garden and the granted requests are saved in the browser. A copied link carries the garden,
  and opening one doesn't replace your own unless you keep it. Changes to a shared garden are kept
  in its address, so they outlast a reload, and the browser's Back returns to them.
- **Start over** and **Keep this instead** ask before they replace your own garden, and can be undone.
  They don't ask if yours is empty, is the first one, or is the same as its replacement, in whatever
  order the stones were set. On a visit, Start over empties just the shared garden, without asking.
- Your own garden keeps its Undo and Redo while you visit a shared one, whether you come and go by
  Back, Forward or the buttons. Only loading the page afresh ends them, or another tab's save, even
  during a visit. On a visit, they act on just the changes that you've made since you last arrived.
- If the saved garden can't be read, the page opens on the first one, and warns you. On a visit, the
  warning waits until you go back or keep the shared garden. The next change sets the old text aside
  in the browser's storage, as `garden.unread`.
- For half a second after a button closes a dialog, the picture ignores a press where that button
  was, so a double click sets no stone.
- If the browser resets its graphics, the picture comes back by itself, and nothing is lost.
- On any screen of at least 360 by 320 pixels, the whole picture fits. A swipe on it can't scroll, so
  it leaves at least 44 pixels for one, beside it or else above or below it. If you've zoomed in,
  two fingers on the picture move the page or zoom out, and take back what the first one began.
- With forced colors, whatever is chosen is shown in the theme's highlight.
- The **?** button lists the keys. Sound is off until you turn it on. Then a stone knocks as it's set,
  by the pointer or the keys, and as it's carried.

## The rules

The floor is a honeycomb of 400 cells. The gardener may cross unraked gravel and slabs as often as
he likes, but never moss or a stone. He finishes a cell as he steps off it.

- *What's spoiled.* The garden is compared with the one that he last worked on. A cell has changed if
  it shows another of these three: gravel, a slab, or moss or stone. A finished cell goes smooth if
  it's within three steps of a changed one, counted across anything, or if moss and stones now cut it
  off. So Escape or Undo brings all his work back, unless he has set out since. Moving the slider
  counts as setting out. Undo, Redo, Start over, leaving a visit and another tab's save are changes
  like any other.
- *Where he stands.* From the start of a gesture he stands still. He's put back at the gate only if
  moss or a stone covers his cell, or cuts it off.
- *His way.* Take all that's joined to the gate by slabs and unraked gravel. If that leaves out his
  cell, or unraked gravel that isn't cut off, the fewest finished cells that join some of it are
  smoothed. That's repeated until all is joined.
- *When he comes.* Two seconds after the last gesture or change has ended, and never during a
  gesture. If you've paused him, or left the slider short of its end, he waits for the button through
  any changes. With nothing to rake, he stays at the gate. If you prefer reduced motion, the work is
  shown finished where he would have set out by himself.
- *Wild moss* that has grown stays while its gravel is cut off.
- *A call* marks the unraked gravel in his reach within three steps of a cell, counted across
  anything. On a stone, that's its middle cell. He sets out at once from where he stands, on a new
  outing, even if he was paused or waiting. If it would mark nothing, it's refused.
- *The marks* are raked as soon as they can be. Where some are his only way to other gravel, he rakes
  the rest of them, then that gravel, and then the way. Another call replaces the marks, a change to
  the garden or Rake again drops them, and pausing keeps them.

These must always hold:

- A change smooths no finished cell but those that it spoils or cuts off, and his way.
- However often he's interrupted, he never steps on a finished cell, moss or a stone.
- Whenever he finishes, he's at the gate, and all the gravel that isn't cut off is raked.
- Calling him changes nothing in the garden, and smooths no finished cell.
- A refused call changes nothing at all.
- Until the page is loaded afresh or another tab saves, Undo can bring back a garden that you've
  replaced.
- Undo never writes over another tab's work, and on a visit it never changes your own garden.
- You can always get to the tools and Undo without changing your garden.

A stone is seen from a seat just when an upright square, half a degree wide and half a degree high,
fits wholly in the part of its silhouette that no nearer stone covers. Otherwise it's hidden, however
long the sliver that shows. Within a tenth of a degree of that size, it may go either way. The
counts, the shut eyes, the lines of sight and the requests all follow this.

**Proved, for every garden:**

- *The gardener.* Planning his route always ends, and never panics, for a first outing, a repair or
  a call. The route goes from where he stands to the gate, one neighboring cell at a time. It rakes
  all the unraked gravel that a walk from the gate could reach, and no slab. It never steps on moss,
  a stone or a finished cell, even one from an earlier outing. The cells that are left to grow moss
  are just the gravel that no such walk reaches.
- *A repair.* He starts from where he stands, or from the gate just when his cell is covered or cut
  off. Every finished cell that's spoiled or cut off goes smooth, and no unraked one becomes
  finished. If he needs no way smoothed for him, all the rest of his work is kept. If he needs one,
  as he usually does in a finished garden, it's only tested that he keeps all but that way.
- *A call.* It marks just the unraked gravel in his reach within three steps, and is refused just when
  there's none. He starts from where he stands, in the same garden, and just the same cells are
  finished. He rakes every marked cell. Until he has, he rakes no other gravel, unless the marked
  cells are his only way to it. The order in which he then takes the marks is only tested.
- *The garden.* It has at most fifteen stones. No two share a cell, no wide one stands at an edge,
  and nothing covers the gate's threshold. A stone can be set or moved whenever that would still
  hold. Canceling a gesture brings back the garden as it was, and no gesture changes ground that a
  stone covered when it began.
- *Saving.* The text that's saved, or put in a link, reads back as the same garden. Reading any
  other text never panics, and can't make a garden that breaks the rules above.
- *The seats.* Given the stones' silhouettes from a seat, a stone is seen just when the square fits
  in it, clear of every nearer one. Each seat's count is the number that are seen from that seat. A
  stone is never hidden by those behind it, or by nearer ones if it has room for the square above
  them all. Adding a stone never reveals another.
- *The islands.* They hold just the cells that have a stone, moss or a slab, apart from the gate's
  threshold. Each is in one piece, and no two touch.
- *The patches of wild moss.* They hold just the gravel that's cut off, so a slab doesn't join two of
  them. Each is in one piece, and no two touch.
- *The requests.* Each is met just when the garden's stones, islands and sights are as its guest
  wished.

**Where the proofs stop, and tests take over:**

- Turning a stone's position and height into its silhouette, and that the square is half a degree.
  A slow model slides a square over the outlines, both as the eye sees them and as they're drawn, in
  some 500 gardens. It agrees with the count, outside that tenth of a degree. Each shape is also
  measured on each cell from each seat, and is seen there when it stands alone.
- That his way takes the fewest finished cells, and that the rest stay. A slow model checks it, and
  what's spoiled, in generated gardens and through runs of interruptions.
- That he always goes on to the marked cell that needs the least other raking first. A slow model
  checks it, and what's marked, in generated gardens and through runs of calls and changes.
- Which cells are within three steps, for a change or a call. The proofs take the code's word for
  that distance, and those two models count the steps for themselves.
- That the page gives a repair or a call the right facts: the garden that he last worked on, how far
  he has got, the cell that he's on, and the middle of a stone that's pressed.
- That the page leaves the garden, Undo and what's saved alone at a call, and does nothing but say so
  when one is refused.
- Which cells are neighbors, which ones a stone covers, and which are at an edge. These are measured
  on every cell.
- That the page gives the rules the garden that's shown, prints their answers, and grants a request
  once it's met.
- That the page saves each change. The page tests check after every event that the garden that's
  shown is the one that a reload would open, unless a gesture is under way.

**Only tested:**

- The rings and furrows, and that the route follows them in an empty courtyard and round one stone.
- The count of raked cells, as in "349 of 398 raked".
- When he stands still, waits for the button or comes by himself, and that wild moss stays.
- What keeps the marks, and what drops them.
- That each request can be met.
- That the page asks before it replaces your garden, and warns when the saved one can't be read.
- Undo and redo, against a plain list of gardens, also on random walks through visits, reloads and
  another tab's saves. Links, other tabs, the pointer and the keys.
- That during a visit, the garden that waits for you is the one that's saved. The page tests check
  this after every event.
- Where and for how long a press is ignored, after each button of the two questions and the help.
- That the picture fits and leaves room to swipe, on 264 sizes of screen. Swipes are tried on six,
  and pinching out of a zoomed picture on two.
- That each view is drawn from its own seat, and has all of every stone in its frame. The frames are
  tried with each shape on each cell, and with full gardens.
- The picture. Tests read its pixels back for stones, moss, slabs, finished lines, the gardener and
  the shut eyes, and to see that he passes in front of a stone and behind it. They also find the
  kept lines from each seat and during a drag, a soft edge, and no trace of a finished repair or
  call. They find the tint on the marked cells and not round them, from above and from each seat.
- That the picture comes back after a graphics reset. A script crashes Chromium's GPU process, and
  compares the screen before and after.
- That every chosen control has a contrast of 4.5 to 1, and stands out, with forced colors. A script
  measures the screen's pixels in Chromium's light theme and its dark one.
- When each sound starts. Tests listen at the `Speaker` port for the rake, for one knock as a stone
  is set and none if it's refused, and for silence while Sound is off.

Past that port, the tests only check that the sounds play without an error. Measured by hand, they
don't clip. Nobody has listened to them.

## What the brief and the tickets left open

- If he's stopped in midstride, his cell is the nearer of the two, and a half-raked cell is unraked.
- A press that's refused isn't a gesture, and doesn't stop him. A gesture that changes no cell stops
  him, and then he goes on with the same outing.
- While he waits his two seconds, the button says Rake. During a gesture, its key can't move him, and
  only ends a pause. Leaving the slider at its end also ends one.
- His way shows during a gesture. The kept lines stay as he raked them until he sets out, and then
  fade into the new pattern. A change takes away his footprints.
- Neither Rake again nor the slider takes back wild moss that has grown.
- Of several marked cells that have to wait, he frees first the one with the least gravel behind it.
  "As soon as he can" is about the order of the cells. His walk between them isn't the shortest.
- A call is made as the pointer goes down, and dragging doesn't move it. It leaves his footprints.
  With reduced motion he walks to a call, as he does for the button.
- The slider brings back the tint of cells that it unrakes. The small views show no raking, and no tint.
- The tint goes as soon as a gesture changes the garden. Escape brings it back, but Undo doesn't.
  A stone that goes from moss to moss drops the marks too. After that, or an Undo before he has set
  out, he goes on with the same outing, and so in the same order.
- Another tab's save leaves a visit's own Undo alone, since that can't reach your garden. A stone
  that's in your hand as you go Back or Forward is put back.
- A dialog's button shields its place even if a key pressed it. Escape and a click outside a dialog
  aren't buttons, so the next press counts at once.
- On a phone, the tools take two rows.
- A stone shows the same outline to every seat. Only stones hide stones, so the gardener doesn't.
- Degrees are measured in the view from the seat, which has one scale both across and up. The count
  takes a stone's foot to be straight, though it's painted with a slight bulge.
- Room is counted in cells. A narrow stone is up to 20 cm wider than its cell, so it can lean into a
  wall or a neighbor.
- "One is always hidden from each seat" means exactly one, and it needn't be the same stone.
- A guest who asks for stones on some number of islands doesn't count an island that has no stone.
- Moss that grows on cut-off gravel is still gravel underneath. It isn't part of an island, and is
  raked as soon as a slab or a gap lets the gardener in.

## The code

| In site/src | |
|-|-|
| rules/ | The garden, the route, the lines of sight and the requests, with no vars or views. Begin with route.stet, and raking.stet for repairs and calls |
| picture/ | The drawing. One painter serves the overhead view and the seats, through camera.stet |
| studio.stet, work.stet | The state: the garden that's being arranged, and the gardener's progress |
| The rest | The views and their handlers, from app.stet down |

The scripts in test/ drive Chromium themselves, for what a page test can't make it do. To run one
alone, `stet build` and then `SITE=site/tmp/site test/graphics_reset.py`.

It uses Stet's look, icons, tabs, dialog, toasts, tooltips, shortcuts, undo and noise. It leaves out
extra/zoomable, which pans with the drag and the arrow keys that move stones here.
