# Stones and Raked Gravel

This web page is a quiet courtyard, and a place to spend ten unhurried minutes. You set stones, moss
and stepping slabs, and the gravel's pattern reforms as rings that flow into furrows. Then a small
gardener rakes it, working backward toward the gate. You can sit on the veranda and watch, and six
guests have optional requests about the view.

It's written in Stet, whose pages are experimental, and it has only been tried in Chromium.

## Try it

Run `stet run --watch` in this folder, and open
<http://127.0.0.1:8080/?garden=g19-s1-g380-M364-L43-L166-L265>.

1. This is a shared garden, with "4 stones, 4 islands". The left and right seats say "4 of 4 seen",
   but the middle one says "1 of 4 seen", since the large stone hides the others.
2. Choose **Clear** below the picture, and press the large stone. Every seat now says "3 of 3 seen".
3. Press **Undo**, and then **Keep this instead**. The garden is now your own, and it grants the
   request "Mother and cubs".
4. Choose a stone, **Moss** or **Slab**, and press the gravel. Drag a stone to move it. Two seconds
   after you stop, the gardener comes to repair what you've spoiled.

The **?** button lists the keys.

## The rules

### What must always hold

- A change smooths no finished cell but those that it spoils or cuts off, and the gardener's way.
- However often he's interrupted, he never steps on a finished cell, moss or a stone.
- Whenever he finishes, he's at the gate, and all the gravel that isn't cut off is raked.
- Calling him changes nothing in the garden, and smooths no finished cell.
- A refused call changes nothing at all.
- Until the page is loaded afresh or another tab saves, Undo can bring back a garden that you've
  replaced.
- Undo never writes over another tab's work, and on a visit it never changes your own garden.
- You can always get to the tools and Undo without changing your garden.

### Arranging

- The floor is a honeycomb of 400 cells. Stones, moss and slabs that touch make one island.
- A garden has at most fifteen stones. No two share a cell, no wide one stands at an edge, and
  nothing covers the gate's threshold. Room is counted in cells, so a narrow stone, which is up to
  20 cm wider than its cell, can lean into a wall or a neighbor.
- A *gesture* lasts from a press until you let go, and Escape takes it back. A press that's refused
  isn't a gesture.
- **Clear** takes things away, and leaves what was under a stone for another stroke.

### Raking and repairs

- The gardener may cross unraked gravel and slabs as often as he likes. He finishes a cell as he
  steps off it, so a half-raked cell is unraked. In midstride, his cell is the nearer of the two.
- His work stays until a change spoils it. The garden is compared with the one that he last worked
  on, and a cell has changed if it shows another of these three: gravel, a slab, or moss or stone. A
  finished cell goes smooth if it's within three steps of a changed one, counted across anything, or
  if moss and stones now cut it off. So Escape or Undo brings all his work back, unless he has set
  out since.
- Undo, Redo, Start over, leaving a visit and another tab's save are changes like any other.
- He's put back at the gate only if moss or a stone covers his cell, or cuts it off.
- A *way* is smoothed for him if he needs one, and it shows during the gesture. Take all that's
  joined to the gate by slabs and unraked gravel. If that leaves out his cell, or unraked gravel
  that isn't cut off, the fewest finished cells that join some of it are smoothed. That's repeated
  until all is joined.
- The lines that are kept stay as he raked them until he sets out, and then fade into the new
  pattern. A change takes away his footprints.
- *Wild moss* grows on gravel that's cut off, and stays while it is, even through Rake again or the
  slider. It's still gravel underneath, so it isn't part of an island, and it's raked as soon as a
  slab or a gap lets him in.

### When he works

- He stands still from the start of a gesture. He sets out by himself two seconds after the last
  gesture or change has ended. If no cell has changed, he goes on with the same outing, and with
  nothing to rake he stays at the gate.
- For those two seconds the button says **Rake**, and sends him at once. During a gesture, its key
  can't move him, and only ends a pause. **Rake again** smooths everything, and starts him from the
  gate.
- Once he's paused, he waits for the button through any changes.
- The slider goes to any moment of his present outing, and never smooths a cell that was kept from
  before it. Moving it counts as setting out. Leaving it short of its end pauses him, and leaving it
  at its end ends a pause.
- If you prefer reduced motion, the work is shown finished where he would have set out by himself.
  He still walks for the button or a call.

### Calls

- **Rake here** calls him to a cell, or to the middle cell of a stone. The call is made as the
  pointer goes down, and dragging doesn't move it. It isn't a step for Undo.
- A call *marks* the unraked gravel in his reach within three steps, counted across anything, and is
  refused if there's none. He sets out at once on a new outing from where he stands, even if he was
  paused or waiting. His footprints stay.
- He rakes the marks as soon as he can, though his walk between them isn't the shortest. Where some
  are his only way to other gravel, he rakes the rest of them, then that gravel, and then the way.
  Of several that have to wait, he frees first the one with the least gravel behind it.
- A marked cell is tinted until it's raked, and again if the slider unrakes it.
- Another call replaces the marks, pausing keeps them, and Rake again drops them. So does any change
  to the garden, even a stone that goes from moss to moss. The tint goes as soon as a gesture changes
  the garden, and Escape brings it back, but Undo doesn't. If he then goes on with the same outing,
  he keeps to its order.

### The veranda

- Press a cushion, or one of the three small views, to sit there. Every view draws back as far as it
  takes to hold all the stones. The small views show no raking, and no tint.
- A stone is seen from a seat just when an upright square, half a degree wide and half a degree
  high, fits wholly in the part of its silhouette that no nearer stone covers. Otherwise it's hidden,
  however long the sliver that shows. Within a tenth of a degree of that size, it may go either way.
  The counts, the shut eyes, the lines of sight and the requests all follow this.
- Degrees are measured in the view from the seat, which has one scale both across and up. A stone
  shows the same outline to every seat, and its foot counts as straight, though it's painted with a
  slight bulge. Only stones hide stones, so the gardener doesn't.
- While you point at the garden, a hidden stone has a shut eye in the color of the seat that can't
  see it. Point at a small view, or Tab to it, for its lines of sight.
- A guest who wants one stone hidden from each seat means exactly one, and it needn't be the same
  stone. A guest who counts islands leaves out those that have no stone.

### Saving and visits

- Your garden and the granted requests are saved in the browser. A copied link carries the garden.
  Neither has the gardener's work, or a call.
- Opening a link begins a *visit*, which doesn't replace your own garden unless you keep the shared
  one. Changes to a shared garden are kept in its address, so they outlast a reload, and the
  browser's Back returns to them. A stone that's in your hand as you go Back or Forward is put back.
- **Start over** and **Keep this instead** ask before they replace your own garden. They don't ask if
  yours is empty, is the first one, or is the same as its replacement, in whatever order the stones
  were set. On a visit, Start over empties just the shared garden, without asking.
- If the saved garden can't be read, the page opens on the first one, and warns you. On a visit, the
  warning waits until you go back or keep the shared garden. The next change sets the old text aside
  in the browser's storage, as `garden.unread`.

### Undo and Redo

- Your own garden keeps its Undo and Redo while you visit a shared one, whether you come and go by
  Back, Forward or the buttons. Only loading the page afresh ends them, or another tab's save, even
  during a visit.
- On a visit, they act on just the changes that you've made since you last arrived, and another
  tab's save leaves those alone.

### Screens, dialogs and sound

- On any screen of at least 360 by 320 pixels, the whole picture fits. A swipe on it can't scroll, so
  it leaves at least 44 pixels for one, beside it or else above or below it. On a phone, the tools
  take two rows.
- If you've zoomed in, two fingers on the picture move the page or zoom out, and take back what the
  first one began.
- For half a second after a button closes a dialog, even if a key pressed it, the picture ignores a
  press where that button was. So a double click sets no stone. After Escape or a click outside the
  dialog, the next press counts at once.
- If the browser resets its graphics, the picture comes back by itself, and nothing is lost.
- With forced colors, whatever is chosen is shown in the theme's highlight.
- A screen reader is told just "gravel" for a cell that's raked, is marked or has wild moss.
- Sound is off until you turn it on. Then a stone knocks as it's set, by the pointer or the keys, and
  as it's carried.

## What's proved

These hold for every garden.

- *The route.* Planning it always ends, and never panics, for a first outing, a repair or a call. It
  goes from where he stands to the gate, one neighboring cell at a time. It rakes all the unraked
  gravel that a walk from the gate could reach, and no slab. It never steps on moss, a stone or a
  finished cell, even one from an earlier outing. The cells that are left to grow moss are just the
  gravel that no such walk reaches.
- *A repair.* He starts from where he stands, or from the gate just when his cell is covered or cut
  off. Every finished cell that's spoiled or cut off goes smooth, and no unraked one becomes
  finished. If he needs no way, all the rest of his work is kept. In a finished garden he usually
  needs one, and then that's only tested.
- *A call.* It marks just the cells that its rule names, and is refused just when there are none. He
  starts from where he stands, in the same garden, and just the same cells are finished. He rakes
  every marked cell. Until he has, he rakes no other gravel, unless the marked cells are his only way
  to it.
- *The garden.* It keeps to the limits on stones and the threshold, and a stone can be set or moved
  whenever those would still hold. Canceling a gesture brings back the garden as it was, and no
  gesture changes ground that a stone covered when it began.
- *Saving.* The text that's saved, or put in a link, reads back as the same garden. Reading any
  other text never panics, and can't make a garden that breaks those limits.
- *The seats.* Given the stones' silhouettes from a seat, a stone is seen just when the square fits
  in it, clear of every nearer one. Each seat's count is the number that are seen from that seat. A
  stone is never hidden by those behind it, or by nearer ones if it has room for the square above
  them all. Adding a stone never reveals another.
- *Islands and patches.* The islands hold just the cells that have a stone, moss or a slab, apart
  from the threshold. The patches of wild moss hold just the gravel that's cut off, so a slab doesn't
  join two of them. Each is in one piece, and none touches another of its kind.
- *The requests.* Each is met just when the garden's stones, islands and sights are as its guest
  wished.

## What's only tested

- *What the proofs take on trust.* Tests measure neighbors, edges and the cells under a stone, on
  every cell. The slow models count the three steps of a change or a call for themselves.
- *His way, and the order of the marks.* Slow models follow him through interruptions and calls in
  generated gardens. They check that his way takes the fewest finished cells and the rest stay, and
  that he goes on to the marked cell that needs the least other raking.
- *The silhouettes, and the square's size.* A slow model slides a square over the outlines in some
  500 gardens, as they're seen and as they're drawn. Each shape is also measured on each cell from
  each seat.
- *The page's use of the rules.* Page tests check that it gives them the right facts, and prints
  their answers and the count of raked cells. Each request can be met, and is then granted.
- *The gardener on the page.* Tests cover when he works, what keeps the marks and the wild moss, and
  that a call leaves the garden, Undo and what's saved alone.
- *Saving, visits and Undo.* After every event, the page tests check that what's saved agrees with
  the gardens, unless a gesture is under way. Undo and Redo are compared with a plain list, on random
  walks through visits, reloads and another tab's saves. Links, the questions and the warnings have
  tests too.
- *The controls.* Tests cover the pointer, the keys, the press that's ignored after a dialog, and
  264 sizes of screen. Scripts try pinching, forced colors and a clipboard that refuses.
- *The picture.* Tests read its pixels back from above and from the seats, and check that each view
  holds every stone. They cover the rings and furrows, and that his route follows them in an empty
  courtyard and round one stone. Two scripts crash Chromium's GPU process, and compare the screen
  before and after.
- *The sound.* Tests check when each sound starts, and that it plays without an error. Measured by
  hand, the sounds don't clip, but nobody has listened to them.

## The code

    stet prove --thorough              # proves the claims
    stet test --thorough --scripts     # needs Chromium, and Python 3 for the scripts
    stet release                       # writes the site to site/dist

| In site/src | What it has |
|-|-|
| rules/ | The garden, the route, the lines of sight and the requests, with no vars or views. Begin with route.stet, and raking.stet for repairs and calls |
| picture/ | The drawing. painter.stet paints a `Scene` in layers, from above or from a seat, through camera.stet |
| home.stet, visit.stet | Your own garden and a shared one, each with its own editor and its own place to be saved |
| studio.stet, replacing.stet | The edits to whichever of those is shown, and Start over and Keep this instead |
| hand.stet, seats.stet | The chosen tool and the cursor, and where you sit |
| work.stet, outing.stet | When the gardener works, and how far he has got |
| pointer.stet, keyboard.stet | The handlers for the picture, and the shortcuts |
| painting.stet, display.stet | The loop that paints the scene, and the canvas's size, zoom and graphics resets |
| The rest | The views, from app.stet down, and the sound |

Most tests are named for the module that they test. The page tests of repairs, calls and small
screens have files of their own, and visit_model.tests has the random walks. They all act through
player.tests, read the canvas through pixels.tests, and share the gardens in rules/samples.tests.

A spec function or a slow model may look like a copy of the code that it checks. Keep them apart, or
one slip would change both.

The scripts in test/ drive Chromium themselves, for what a page test can't make it do. To run one
alone, run `stet build` and then `SITE=site/tmp/site test/graphics_reset.py`.

The page uses Stet's look, icons, tabs, dialog, toasts, tooltips, shortcuts, undo and noise. It
leaves out extra/zoomable, which pans with the drag and the arrow keys that move stones here.
