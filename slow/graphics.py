#!/usr/bin/env -S python3 -B
"""Real resets of the graphics in spring, which is slow to reach on an emulated GPU.

    stet build && SITE=site/tmp/site slow/graphics.py
"""
import os
import sys

sys.path.insert(0, os.path.join(os.path.dirname(__file__), "..", "test"))
from chromium import open_page
from resets import (
    GPU, WATCH_CANVASES, bring_spring, check_recovery, first_ruffle, reset_graphics, settled_scenery,
)


def reset_and_leap(page):
    reset_graphics(page)
    page.press("b")
    page.wait_for("document.body.innerText.includes('Boing!')")
    page.wait_for("!document.body.innerText.includes('Boing!')")


with open_page(*GPU, before_each_load=WATCH_CANVASES) as page:
    first_ruffle(page)
    bring_spring(page)
    page.pass_frames(20)
    before = settled_scenery(page)
    for _ in range(2):
        print("a reset in spring", flush=True)
        check_recovery(page, before, lambda: reset_and_leap(page))
