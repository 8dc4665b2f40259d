# Stones and Raked Gravel

A quiet courtyard in a web page. You set stones, moss and stepping slabs, and the gravel's pattern
reforms as rings that flow into furrows. Then a small gardener rakes it, working backward toward
the gate. You can sit on the veranda and watch, and six guests have optional requests about the view.

It's written in Stet, whose pages are experimental. It has only been tried in Chromium.

    stet run --watch                   # serves it at http://127.0.0.1:8080
    stet prove --thorough              # proves the claims
    stet test --thorough --scripts     # the page tests need Chromium
    stet release                       # writes the site to site/dist

## Using it

- Choose a stone, moss or a slab, and press the gravel. Drag a stone to move it. **Clear** takes
  things away.
- **Rake** sends the gardener out. The slider goes to any moment of his route. A change smooths the
  gravel again, and undoing it brings his work back.
- Press a cushion, or one of the three small views, to sit there. While you point at the garden, a
  hidden stone has a shut eye in the color of the seat that can't see it.
- The garden and the granted requests are saved in the browser. A copied link carries the garden,
  and opening one doesn't replace your own unless you keep it.
- The **?** button lists the keys. Sound is off until you turn it on.

## The rules

The floor is a honeycomb of 400 cells. The gardener may cross unraked gravel and slabs as often as
he likes, but never moss or a stone. He finishes a cell as he steps off it.

**Proved, for every garden:**

- Planning his route always ends, and never panics.
- The route goes from the gate and back to it, one neighboring cell at a time, on gravel and slabs.
- It rakes every gravel cell that a walk from the gate could reach.
- It never steps on a cell that's already finished.
- The cells that are left to grow moss are just the gravel that it doesn't rake.
- A garden has at most fifteen stones. No two share a cell, and nothing covers the gate's threshold.
- Given the stones' silhouettes from a seat, a stone is marked as seen just when some part of it
  rises above every nearer one. A stone is never hidden by those behind it or by those that all
  look lower, and adding a stone never reveals another.

**Only tested:**

- Turning a stone's position and height into its silhouette, and adding up each seat's count. A
  separate calculation follows lines from the eye, and agrees wherever they don't pass within a
  centimeter of an edge. Another test compares the outlines that are drawn with the count.
- That the cells which count as neighbors are those that lie side by side.
- The islands, the rings and furrows, and that the route mostly follows them.
- The requests, and that each one can be met.
- Undo, saving, links, the pointer and the keys.
- The picture. Tests read its pixels back for stones, moss, finished lines, the gardener and the
  shut eyes.

The sounds are only checked to play without an error. Nobody has listened to them.

## What the brief left open

- A stone shows the same outline to every seat, and the smallest sliver counts as seen. Only stones
  hide stones, so the gardener doesn't.
- "One is always hidden from each seat" means exactly one, and it needn't be the same stone.
- Moss that grows on cut-off gravel is still gravel underneath. It isn't part of an island, and is
  raked as soon as a slab or a gap lets the gardener in.

## The code

| In site/src | |
|-|-|
| rules/ | The garden, the route, the lines of sight and the requests, with no vars or views. Begin with route.stet |
| picture/ | The drawing. One painter serves the overhead view and the seats, through camera.stet |
| studio.stet, work.stet | The state: the garden that's being arranged, and the gardener's progress |
| The rest | The views and their handlers, from app.stet down |

It uses Stet's look, icons, tabs, dialog, toasts, tooltips, shortcuts, undo and noise. It leaves out
extra/zoomable, which pans with the drag and the arrow keys that move stones here.
