#!/usr/bin/env python3
"""The picture comes back by itself after the browser's GPU process has crashed."""
import time

from support.chromium import open_tab

# These have the GPU process draw canvases, even on a machine that has no GPU.
FLAGS = [
    "--enable-gpu",
    "--use-angle=swiftshader",
    "--enable-unsafe-swiftshader",
    "--ignore-gpu-blocklist",
    "--enable-gpu-rasterization",
]


def picture(tab):
    return tab.colors(tab.box("#courtyard"), every=37)


def reset_graphics(tab):
    """Returns two seconds after the browser has recovered."""
    tab.run("window.isRestored = false; courtyard.addEventListener('contextrestored', () => isRestored = true)")
    tab.send("Browser.crashGpuProcess")
    tab.wait_for("isRestored")
    time.sleep(2)


def expect_picture(tab, wanted, what, share_that_may_differ=0.001):
    differing = sum(max(abs(a - b) for a, b in zip(*pair)) > 16 for pair in zip(wanted, picture(tab)))
    share = differing / len(wanted)
    assert share <= share_that_may_differ, f"{what}: {share:.1%} of the picture is wrong"


def expect_recovery(tab, what):
    time.sleep(1)
    before, words = picture(tab), tab.text("main")
    reset_graphics(tab)
    expect_picture(tab, before, what)
    assert tab.text("main") == words, what


def slide_to(tab, share):
    tab.run(f"""{{
        const slider = document.querySelector("input[type=range]")
        slider.value = slider.max * {share}
        slider.dispatchEvent(new Event("input", {{ bubbles: true }}))
    }}""")


# Each browser is only reset twice, since it gives up on its GPU at the third time.
with open_tab(FLAGS) as tab:
    tab.open(1400, 900)
    slide_to(tab, 1)
    expect_recovery(tab, "a finished garden")
    assert tab.text(".raked") == "356 of 356 raked"
    tab.click(".tool:nth-child(8)")
    tab.click_at(310, 280)
    assert tab.text(".tally").startswith("6 stones") and "-M" not in tab.saved()
    slide_to(tab, 1)
    tab.click("#seat-left")
    expect_recovery(tab, "the left seat")

with open_tab(FLAGS) as tab:
    tab.open(1400, 900)
    slide_to(tab, 0.2)
    time.sleep(1)
    before, raked = picture(tab), int(tab.text(".raked").split()[0])
    tab.click(".controls button")
    reset_graphics(tab)

    # He goes on working meanwhile.
    expect_picture(tab, before, "while he's raking", share_that_may_differ=0.1)
    assert int(tab.text(".raked").split()[0]) > raked and tab.text(".controls button") == "Pause"
