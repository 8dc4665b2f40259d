#!/usr/bin/env python3
"""With forced colors, what's chosen can be read, and told from what isn't. It goes by the screen's pixels."""
import collections

from support.chromium import open_tab

CHOICES = "[aria-pressed], [aria-selected], [aria-checked], [aria-current]"

# The boxes round a control's words, leaving out those that are only for a screen reader. If it has
# none, that's the box round its icon.
LETTERING = """control => {
    const walk = document.createTreeWalker(control, NodeFilter.SHOW_TEXT), boxes = []
    while (walk.nextNode()) {
        if (!walk.currentNode.data.trim() || walk.currentNode.parentElement.closest(".sr-only")) continue
        const range = new Range()
        range.selectNode(walk.currentNode)
        boxes.push(range.getBoundingClientRect().toJSON())
    }
    return boxes.length ? boxes : [control.querySelector("svg").getBoundingClientRect().toJSON()]
}"""


def luminance(color):
    red, green, blue = (c / 255 / 12.92 if c <= 10 else ((c / 255 + 0.055) / 1.055) ** 2.4 for c in color)
    return 0.2126 * red + 0.7152 * green + 0.0722 * blue


def contrast(one, other):
    darker, lighter = sorted([luminance(one), luminance(other)])
    return (lighter + 0.05) / (darker + 0.05)


def paper_and_ink(tab, control):
    """For each piece of lettering, its commonest color, and the one that's least like that."""
    tab.run("Promise.allSettled(document.getAnimations().map(it => it.finished))")
    pairs = []
    for box in tab.run(f"({LETTERING})(document.querySelector({control!r}))"):
        colors = collections.Counter(map(tuple, tab.colors(box)))
        paper = colors.most_common(1)[0][0]
        pairs.append((paper, max(colors, key=lambda color: contrast(color, paper))))
    return pairs


def faults_of(tab, control):
    unchosen = paper_and_ink(tab, control)
    tab.click(control)
    under_pointer = paper_and_ink(tab, control)
    tab.point_at(0, 0)
    for chosen in [under_pointer, paper_and_ink(tab, control)]:
        for (paper, ink), (usual_paper, _) in zip(chosen, unchosen):
            if contrast(paper, ink) < 4.5:
                yield f"{ink} on {paper} has a contrast of {contrast(paper, ink):.1f}"
            if contrast(paper, usual_paper) < 3:
                yield f"{paper} is too like {usual_paper}, which it has when it isn't chosen"


faults = []
with open_tab() as tab:
    for theme in ["light", "dark"]:
        media = {"forced-colors": "active", "prefers-color-scheme": theme}
        tab.send("Emulation.setEmulatedMedia", features=[{"name": k, "value": v} for k, v in media.items()])

        # This garden grants a request, whose number then gives way to a tick.
        tab.open(1400, 900, garden="g400-M364-L43-L166-L265")
        tab.wait_for("!!document.querySelector('.granted')")
        tab.click(".controls button")
        names = tab.run(f"""[...document.querySelectorAll({CHOICES!r})].map((it, n) => {{
            it.dataset.n = n
            return it.ariaLabel ?? it.textContent
        }})""")
        assert {"Rake here", "Sound", "Hurry"} <= set(names) and len(names) >= 9 + 3 + 6 + 2

        # Going backward, none is chosen already when its turn comes.
        for n, name in reversed(list(enumerate(names))):
            faults += [f"{theme}, {name}: {fault}" for fault in faults_of(tab, f"[data-n='{n}']")]

assert not faults, "\n".join(["", *faults])
