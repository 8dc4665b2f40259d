# Reviews

## 2027-01-09, of 5c50ee5 (after "Rake here")

I found one bug. It isn't in the new tool.

### Bug: the browser's Back loses a replaced garden that Undo was promised for

1. My saved garden is `g19-s1-g380-T287`. I open `/?garden=g19-s1-g380-M364-L43` and press
   "Keep this instead". The page asks, and says "Undo can bring it back, but not after a reload."
2. I press "Replace it". Undo is enabled.
3. I think better of it, and press the browser's Back. The page doesn't reload. It says "You're
   visiting a shared garden. Your own is safe."
4. I press "Back to mine", or the browser's Forward.

*The right answer:* Undo brings back my one stone. The dialog promised that until a reload, and
there was none. README.md also says that the replacement can be undone, and names no exception.

*What it did:* It shows the friend's two stones. Undo is disabled, Ctrl+Z does nothing, and my
garden is nowhere in the browser's storage. Nothing warned me.

"Start over" loses a garden in the same way: open a link, then "Back to mine", "Start over",
"Replace it", the browser's Back, and "Back to mine". The courtyard is empty and Undo is disabled.

### For the owner to decide

- **Another tab also ends that Undo.** I press "Start over" and "Replace it", open the page in a
  second tab, and set a stone there. Undo is now disabled in the first tab, so the old garden is
  gone without a reload. README.md doesn't say so. It's deliberate, so that Undo can't erase the
  other tab's work. Should the dialog promise less, or should a replaced garden be kept somewhere?
- **Marks that are his only way out wait until the end.** In a smooth `g19-s1-g380`, a call at the
  gate marks 21 cells, and three are still tinted at "389 of 399 raked". README.md gives this rule,
  and he has no other choice, but the page doesn't tell the player why the tint stays.
- **Dropped marks can still be raked first.** I call him to row 6, column 8, pause him, set a stone
  and undo it. The tint is gone, but he still goes to that spot first. README.md says so too.

### What I tried

All of it was on the built page, in Chromium.

- **Calls and repairs, against a model of my own.** In 57 random gardens, up to a third of them
  moss, I made 275 calls, 40 refused calls and 87 changes. I moved the slider a step at a time, and
  read his cell and the tint off the canvas, for some 31,000 steps. The marks, the counts, the
  cell that he set out from and each step were right. In 80 calls he raked other gravel before the
  last mark, and never while he could have spared a marked cell. I checked that a change keeps no
  spoiled cell, but not that his way is the shortest.
- **The seats and islands,** in 100 gardens of 7 or 15 stones, against my own geometry. Every count
  was within the tenth of a degree that's allowed.
- **Doing things twice, and at once.** 80 calls in midstride with Hurry on, repeated refusals, two
  fingers, a drag that ends off the canvas, Escape and Undo after a call, and reduced motion. The
  slider by mouse, keys and touch, also out and back to where it was.
- **Saved work.** Full storage, two tabs, Back and Forward, 250 changes to a shared garden and
  their Undos, and 15 odd or damaged links.
- **Screens** from 320 to 1920 pixels wide. At 320 the page is 9 pixels too wide. From 360 it fits.

I didn't try the sound, a screen reader or another browser.
