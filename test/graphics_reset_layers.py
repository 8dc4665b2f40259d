#!/usr/bin/env python3
"""Every layer of the picture comes back after the browser's GPU process has crashed."""
from support.chromium import open_tab
from support.graphics import FLAGS, expect_picture, expect_recovery, picture, reset_graphics, slide_to, still_picture

# This has something on every layer: wild moss in a corner, slabs, kept lines, footprints and marks.
with open_tab(FLAGS) as tab:
    tab.open(1400, 900, garden="g4-m1-g14-s1-g9-m1-g20-m5-g150-s3-g192-T287")
    tab.choose_tool("Low")
    tab.click_cell(800, 480, "Row 14, column 21: gravel")
    slide_to(tab, 0.3)
    tab.choose_tool("Rake here")
    tab.click_cell(880, 260, "Row 4, column 24: gravel")
    slide_to(tab, 0.05)

    # Changes build up paint on the floor's half-covered edge pixels, and a new view starts without it.
    tab.click("#seat-right")
    still_picture(tab)
    tab.click(".stand")
    tab.click("h1")
    assert "1 patch is cut off" in tab.text(".doings") and tab.text(".controls button") == "Carry on"
    expect_recovery(tab, "a call that's half answered")

    # The view that's asked for while the graphics are away is the one that comes back.
    from_above = picture(tab)
    tab.click("#seat-right")
    tab.click("h1")
    reset_graphics(tab, while_lost="document.querySelector('.stand').click()")
    expect_picture(tab, from_above, "standing up during the reset")
    tab.click("[aria-label=Undo]")
    assert tab.saved().endswith("-T287")
