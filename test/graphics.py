#!/usr/bin/env -S python3 -B
"""After the browser resets its graphics, the whole scene shows again, and play goes on."""
import itertools

from chromium import open_page
from resets import (
    GPU, WATCH_CANVASES, bring_spring, check_recovery, first_ruffle, reset_graphics, settled_scenery,
)


def reset_and_wave(page):
    reset_graphics(page)
    for y in range(100, 500, 80):
        page.mouse("mouseMoved", (100, y))
    page.mouse("mouseMoved", (450, 300))


with open_page(*GPU, before_each_load=WATCH_CANVASES) as page:
    first_ruffle(page)
    before = settled_scenery(page)
    for _ in range(2):
        print("a reset in winter", flush=True)
        check_recovery(page, before, lambda: reset_and_wave(page))

# A browser may take any canvas, shown or not, and give each back in its own time.
with open_page(before_each_load=WATCH_CANVASES) as page:
    first_ruffle(page)
    bring_spring(page)
    before = settled_scenery(page)
    count = page.ask("pens.size")
    for size in range(1, count + 1):
        for order in itertools.permutations(range(count), size):
            print(f"in spring, canvases {order} come back blank", flush=True)
            check_recovery(page, before, lambda: page.ask(f"wipe({list(order)})"))
