#!/usr/bin/env python3
"""The picture comes back by itself after the browser's GPU process has crashed."""
from support.chromium import open_tab
from support.graphics import FLAGS, expect_picture, expect_recovery, reset_graphics, slide_to, still_picture

with open_tab(FLAGS) as tab:
    tab.open(1400, 900)
    slide_to(tab, 1)
    expect_recovery(tab, "a finished garden")
    assert tab.text(".raked") == "356 of 356 raked"

    # A press still acts on what's under it.
    tab.choose_tool("Clear")
    tab.click_cell(310, 280, "Row 6, column 6: mountain stone")
    assert tab.text(".tally").startswith("6 stones") and "-M" not in tab.saved()
    slide_to(tab, 1)
    tab.click("#seat-left")
    expect_recovery(tab, "the left seat")

with open_tab(FLAGS) as tab:
    tab.open(1400, 900)
    slide_to(tab, 0.2)
    before, raked = still_picture(tab), int(tab.text(".raked").split()[0])
    tab.click(".controls button")
    reset_graphics(tab)

    # He goes on working meanwhile.
    expect_picture(tab, before, "while he's raking", share_that_may_differ=0.1)
    assert int(tab.text(".raked").split()[0]) > raked and tab.text(".controls button") == "Pause"
