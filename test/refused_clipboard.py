#!/usr/bin/env python3
"""If the browser won't let the page write to the clipboard, a dialog shows the link instead."""
from support.chromium import ONE_STONE, open_tab

with open_tab() as tab:
    tab.open(1400, 900, garden=ONE_STONE)
    tab.send("Browser.setPermission", permission={"name": "clipboard-write"}, setting="denied")
    tab.click("[aria-label='Copy a link']")
    tab.wait_for("!!document.querySelector('dialog[open]')")
    assert tab.text("dialog label").strip() == "This browser wouldn't copy the link, so here it is."
    assert tab.run("document.querySelector('dialog input').value").endswith(f"/?garden={ONE_STONE}")
    assert "has been copied" not in tab.text("body") and tab.text("dialog button") == "Close"
    tab.click("dialog button")
    tab.wait_for("!document.querySelector('dialog[open]')")
    assert tab.saved() == ONE_STONE and tab.text(".tally") == "1 stone, 1 island"
