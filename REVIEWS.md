# Reviews

## 2027-01-09, of 5c50ee5 (after "Rake here")

I found one bug. It isn't in the new tool.

### Bug: the browser's Back loses a replaced garden that Undo was promised for

1. My saved garden is `g19-s1-g380-T287`. I open `/?garden=g19-s1-g380-M364-L43` and press
   "Keep this instead". The page asks, and says "Undo can bring it back, but not after a reload."
2. I press "Replace it". Undo is enabled.
3. I think better of it, and press the browser's Back. The page doesn't reload. It says "You're
   visiting a shared garden. Your own is safe."
4. I press "Back to mine", or the browser's Forward.

*The right answer:* Undo brings back my one stone. The dialog promised that until a reload, and
there was none. README.md also says that the replacement can be undone, and names no exception.

*What it did:* It shows the friend's two stones. Undo is disabled, Ctrl+Z does nothing, and my
garden is nowhere in the browser's storage. Nothing warned me.

"Start over" loses a garden in the same way: open a link, then "Back to mine", "Start over",
"Replace it", the browser's Back, and "Back to mine". The courtyard is empty and Undo is disabled.

### For the owner to decide

- **Another tab also ends that Undo.** I press "Start over" and "Replace it", open the page in a
  second tab, and set a stone there. Undo is now disabled in the first tab, so the old garden is
  gone without a reload. README.md doesn't say so. It's deliberate, so that Undo can't erase the
  other tab's work. Should the dialog promise less, or should a replaced garden be kept somewhere?
- **Marks that are his only way out wait until the end.** In a smooth `g19-s1-g380`, a call at the
  gate marks 21 cells, and three are still tinted at "389 of 399 raked". README.md gives this rule,
  and he has no other choice, but the page doesn't tell the player why the tint stays.
- **Dropped marks can still be raked first.** I call him to row 6, column 8, pause him, set a stone
  and undo it. The tint is gone, but he still goes to that spot first. README.md says so too.

### What I tried

All of it was on the built page, in Chromium.

- **Calls and repairs, against a model of my own.** In 57 random gardens, up to a third of them
  moss, I made 275 calls, 40 refused calls and 87 changes. I moved the slider a step at a time, and
  read his cell and the tint off the canvas, for some 31,000 steps. The marks, the counts, the
  cell that he set out from and each step were right. In 80 calls he raked other gravel before the
  last mark, and never while he could have spared a marked cell. I checked that a change keeps no
  spoiled cell, but not that his way is the shortest.
- **The seats and islands,** in 100 gardens of 7 or 15 stones, against my own geometry. Every count
  was within the tenth of a degree that's allowed.
- **Doing things twice, and at once.** 80 calls in midstride with Hurry on, repeated refusals, two
  fingers, a drag that ends off the canvas, Escape and Undo after a call, and reduced motion. The
  slider by mouse, keys and touch, also out and back to where it was.
- **Saved work.** Full storage, two tabs, Back and Forward, 250 changes to a shared garden and
  their Undos, and 15 odd or damaged links.
- **Screens** from 320 to 1920 pixels wide. At 320 the page is 9 pixels too wide. From 360 it fits.

I didn't try the sound, a screen reader or another browser.

## 2027-01-09, of 2890d29 (a second look at the same code)

I looked where the review above didn't, and found three more bugs, worst first. None is in the
gardener's rules or the counts. The code hasn't changed, so the bug above is still open.

### Bug: on a phone that's held sideways, the picture stops me from scrolling to the tools

1. My saved garden is `g19-s1-g380-T287`. I open it on a touch screen of 844 by 390 pixels. The
   picture is 547 high, and the tools, Undo and the gardener's panel are all below it.
2. I scroll down from the title until I can see all the gravel, which a light flick does (164
   pixels). The picture now fills the screen from top to bottom.
3. I swipe up to get to the tools.

*The right answer:* I can get to the tools and Undo, without changing my garden. The page is meant
for phones, and the ticket asks that all nine tools can be seen and pressed on one.

*What it did:* The page doesn't move. The swipe sets a Leaning stone, and saves it as
`g19-s1-g380-T287-N87`, with Undo out of reach. Swipes on the trees don't scroll either, and nor do
those in the 12-pixel margins, apart from the outermost two pixels. If I've scrolled 220 pixels and
press a cushion, I can't get up again, since "Stand up" is off the top of the screen.

Turning the phone upright gets me out, and a hard flick from the title goes past the picture. At
667 by 375 the picture is also higher than the screen, and won't scroll. At 915 by 412 it fits.

### Bug: after the browser resets its graphics, the picture is blank, and then wrong

1. I open the first garden in a window of 1400 by 900, with the canvas drawn by Chromium's GPU
   process, and move the slider to its end.
2. That process restarts, as it does when a graphics driver is reset. I forced this with DevTools'
   `Browser.crashGpuProcess`, in a Chromium that had the flags `--enable-gpu --use-angle=swiftshader
   --enable-unsafe-swiftshader --ignore-gpu-blocklist --enable-gpu-rasterization`.
3. I wait ten seconds, choose Clear, and press the Mountain stone where it's now drawn.

*The right answer:* The courtyard comes back as it was, and a press acts on what's under it. The
browser has restored the canvas, and the rest of the page goes on working.

*What it did:* The picture stays wholly blank until the pointer moves over it. Then the stones come
back, 1.4 times too large and in the wrong places, with no gravel, moss, walls or cushions. My press
goes to "Row 10, column 10: gravel", and the Mountain stays. A stone that I set is saved, but is
drawn some 200 pixels from the pointer. Sitting down and standing up mends the picture, and nothing
tells me so.

### Small bug: with high contrast on, the chosen tool's name can't be read

I turn on forced colors, as Windows' contrast themes do, and choose any tool. Its name should be as
readable as the other eight. In a light theme it's white on cream (#ffffff on #fbf8f0), and in a
dark one it's black on nearly black (#000000 on #282a23).

### For the owner to decide

- **A double click on "Cancel" changes my garden.** In `g19-s1-g380-T287`, I press "Start over" and
  double-click "Cancel". The second click lands on the gravel, and sets a stone that's saved. On
  "Replace it" it does the same, so the first Undo doesn't bring my garden back. Should a press be
  ignored just after the dialog closes?
- **A screen reader is told only "gravel",** whether the cell is raked, marked, or cut off and green
  with wild moss. Someone who can't see has no way to find where "Rake here" would work.

### What I tried

All of it was on the built page, in Chromium. Phones, touch and forced colors were emulated.

- **The picture after long play.** I made 48 runs of 70 random actions, with keys in the middle of
  drags, seats, Undo, the slider and resizing. Nothing threw an error. Each finished garden then had
  the same counts after a reload, and the same picture, from above or from a seat, in all but under
  1,000 pixels. In three of the worst, I could see no difference.
- **The sound,** measured at the browser's output: setting and carrying by mouse and keys, a tap, a
  refusal, a call, Hurry, a hidden tab, and turning it off. It played when it should, and peaked at
  0.21 of full scale. I couldn't listen to it.
- **Saved work** in a page that comes back from the browser's back-forward cache, in a frozen tab,
  and with storage blocked. No newer garden was written over, and a failed save was reported.
- **Input.** The pointer on all 400 cells, shortcuts while the help or the link's dialog is open,
  Caps Lock, shifted digits, and the slider with a canceled touch or a second mouse button.
- **Heavy gardens** on the largest canvas: all moss, all slabs, a maze, and all cut off. The longest
  frame was 0.8 seconds as the page opened, and 0.3 during a drag.

I read the controls' names and the cursor's text, but didn't try a real screen reader, a real phone
or another browser.
