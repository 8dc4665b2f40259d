"""Crashing Chromium's GPU process. Do it just twice to a browser, which then gives up on its GPU."""
import time

# These have the GPU process draw canvases, even on a machine that has no GPU.
FLAGS = [
    "--enable-gpu",
    "--use-angle=swiftshader",
    "--enable-unsafe-swiftshader",
    "--ignore-gpu-blocklist",
    "--enable-gpu-rasterization",
]


def picture(tab):
    return tab.colors(tab.box("#courtyard"), every=37)


def still_picture(tab):
    """Waits for any fading to end."""
    before = None
    while (now := picture(tab)) != before:
        before = now
        time.sleep(0.7)
    return now


def reset_graphics(tab, while_lost=""):
    """Returns two seconds after the browser has recovered."""
    tab.run(f"""
        window.isRestored = false
        courtyard.addEventListener("contextlost", () => {{ {while_lost} }}, {{ once: true }})
        courtyard.addEventListener("contextrestored", () => isRestored = true)
    """)
    tab.send("Browser.crashGpuProcess")
    tab.wait_for("isRestored")
    time.sleep(2)


def expect_picture(tab, wanted, what, share_that_may_differ=0.001):
    differing = sum(max(abs(a - b) for a, b in zip(*pair)) > 16 for pair in zip(wanted, picture(tab)))
    share = differing / len(wanted)
    assert share <= share_that_may_differ, f"{what}: {share:.1%} of the picture is wrong"


def expect_recovery(tab, what):
    before, words = still_picture(tab), tab.text("main")
    reset_graphics(tab)
    expect_picture(tab, before, what)
    assert tab.text("main") == words, what


def slide_to(tab, share):
    tab.run(f"""{{
        const slider = document.querySelector("input[type=range]")
        slider.value = slider.max * {share}
        slider.dispatchEvent(new Event("input", {{ bubbles: true }}))
    }}""")
