#!/usr/bin/env python3
"""A player who has zoomed in until the picture fills the screen can get out, and keeps their garden."""
import time

from support.chromium import ONE_STONE, open_tab


def slide(tab, *fingers):
    """Each finger is (x, y, to_x, to_y), in the page's pixels from the screen's corner."""

    def touch(kind, fingers, share):
        points = [
            {"id": n, "x": x + (to_x - x) * share, "y": y + (to_y - y) * share}
            for n, (x, y, to_x, to_y) in enumerate(fingers)
        ]
        tab.send("Input.dispatchTouchEvent", type=kind, touchPoints=points)
        time.sleep(0.05)

    for count in range(len(fingers)):
        touch("touchStart", fingers[: count + 1], 0)
    for step in range(1, 11):
        touch("touchMove", fingers, step / 10)

    # After a pause, the page doesn't go on by itself.
    time.sleep(0.3)
    touch("touchEnd", [], 1)
    time.sleep(0.5)


IS_FILLED_BY_PICTURE = """(({ offsetLeft: x, offsetTop: y, width, height }, picture) =>
    picture.left <= x && x + width <= picture.right && picture.top <= y && y + height <= picture.bottom
)(visualViewport, courtyard.getBoundingClientRect())"""


def zoom_in_on_picture(tab, scale):
    """A pinch beside the picture and a swipe would do the same."""
    tab.send("Emulation.setPageScaleFactor", pageScaleFactor=scale)
    tab.run("courtyard.scrollIntoView({ block: 'center', inline: 'center' })")
    time.sleep(0.5)
    assert tab.run(IS_FILLED_BY_PICTURE)


# A page that's loaded after a pinch gets no touches from DevTools, so each has a browser of its own.
for width, height, scale in [(844, 390, 2), (390, 844, 4)]:
    with open_tab() as tab:
        tab.open(width, height, garden=ONE_STONE, is_phone=True)
        zoom_in_on_picture(tab, scale)

        # Two fingers close in on the screen's middle, from opposite corners. Both land on the gravel.
        x, y = width / scale / 2, height / scale / 2
        slide(tab, (0.4 * x, 0.6 * y, 0.9 * x, 0.9 * y), (1.6 * x, 1.4 * y, 1.1 * x, 1.1 * y))
        assert tab.saved() == ONE_STONE, f"a pinch saved {tab.saved()}"
        assert tab.text(".tally") == "1 stone, 1 island" and not tab.run(IS_FILLED_BY_PICTURE)

        # One finger still sets a stone and drags it, without moving the page.
        zoom_in_on_picture(tab, scale)
        before = tab.run("visualViewport.pageTop")
        slide(tab, (x / 2, y, x / 2, y / 2))
        assert tab.text(".tally") == "2 stones, 2 islands" and tab.run("visualViewport.pageTop") == before
