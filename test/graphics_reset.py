#!/usr/bin/env python3
"""The picture comes back by itself after the browser's GPU process has crashed."""
import time

from support.chromium import open_tab

# These have the GPU process draw canvases, even on a machine that has no GPU.
FLAGS = [
    "--enable-gpu",
    "--use-angle=swiftshader",
    "--enable-unsafe-swiftshader",
    "--ignore-gpu-blocklist",
    "--enable-gpu-rasterization",
]


def picture(tab):
    return tab.colors(tab.box("#courtyard"), every=37)


def still_picture(tab):
    """Waits for any fading to end."""
    before = None
    while (now := picture(tab)) != before:
        before = now
        time.sleep(0.7)
    return now


def reset_graphics(tab, while_lost=""):
    """Returns two seconds after the browser has recovered."""
    tab.run(f"""
        window.isRestored = false
        courtyard.addEventListener("contextlost", () => {{ {while_lost} }}, {{ once: true }})
        courtyard.addEventListener("contextrestored", () => isRestored = true)
    """)
    tab.send("Browser.crashGpuProcess")
    tab.wait_for("isRestored")
    time.sleep(2)


def expect_picture(tab, wanted, what, share_that_may_differ=0.001):
    differing = sum(max(abs(a - b) for a, b in zip(*pair)) > 16 for pair in zip(wanted, picture(tab)))
    share = differing / len(wanted)
    assert share <= share_that_may_differ, f"{what}: {share:.1%} of the picture is wrong"


def expect_recovery(tab, what):
    before, words = still_picture(tab), tab.text("main")
    reset_graphics(tab)
    expect_picture(tab, before, what)
    assert tab.text("main") == words, what


def slide_to(tab, share):
    tab.run(f"""{{
        const slider = document.querySelector("input[type=range]")
        slider.value = slider.max * {share}
        slider.dispatchEvent(new Event("input", {{ bubbles: true }}))
    }}""")


# Each browser is only reset twice, since it gives up on its GPU at the third time.
with open_tab(FLAGS) as tab:
    tab.open(1400, 900)
    slide_to(tab, 1)
    expect_recovery(tab, "a finished garden")
    assert tab.text(".raked") == "356 of 356 raked"
    tab.click(".tool:nth-child(8)")
    tab.click_at(310, 280)
    assert tab.text(".tally").startswith("6 stones") and "-M" not in tab.saved()
    slide_to(tab, 1)
    tab.click("#seat-left")
    expect_recovery(tab, "the left seat")

with open_tab(FLAGS) as tab:
    tab.open(1400, 900)
    slide_to(tab, 0.2)
    before, raked = still_picture(tab), int(tab.text(".raked").split()[0])
    tab.click(".controls button")
    reset_graphics(tab)

    # He goes on working meanwhile.
    expect_picture(tab, before, "while he's raking", share_that_may_differ=0.1)
    assert int(tab.text(".raked").split()[0]) > raked and tab.text(".controls button") == "Pause"

# This has something on every layer: wild moss in a corner, slabs, kept lines, footprints and marks.
with open_tab(FLAGS) as tab:
    tab.open(1400, 900, garden="g4-m1-g14-s1-g9-m1-g20-m5-g150-s3-g192-T287")
    tab.click(".tool:nth-child(1)")
    tab.click_at(800, 480)
    slide_to(tab, 0.3)
    tab.click(".tool:nth-child(9)")
    tab.click_at(880, 260)
    slide_to(tab, 0.05)

    # Changes build up paint on the floor's half-covered edge pixels, and a new view starts without it.
    tab.click("#seat-right")
    still_picture(tab)
    tab.click(".stand")
    tab.click("h1")
    assert "1 patch is cut off" in tab.text(".doings") and tab.text(".controls button") == "Carry on"
    expect_recovery(tab, "a call that's half answered")

    # The view that's asked for while the graphics are away is the one that comes back.
    from_above = picture(tab)
    tab.click("#seat-right")
    tab.click("h1")
    reset_graphics(tab, while_lost="document.querySelector('.stand').click()")
    expect_picture(tab, from_above, "standing up during the reset")
    tab.click("[aria-label=Undo]")
    assert tab.saved().endswith("-T287")
