#!/usr/bin/env -S python3 -B
"""A child can always get back to the buttons without spoiling his fur."""
import random

from chromium import NO_PAINT, open_page


def buttons_in_sight(page):
    return page.ask("""[...document.querySelectorAll('button')].filter(button => {
      const box = button.getBoundingClientRect(), view = visualViewport
      return box.left >= view.offsetLeft && box.right <= view.offsetLeft + view.width
        && box.top >= view.offsetTop && box.bottom <= view.offsetTop + view.height
    }).length""")


def enlarge_help(page, x, y):
    page.tap("Help")
    page.pinch(x, y, 160, 340)
    assert page.scale() > 1.5, "the help can't be enlarged"


def check_way_back(page, *how):
    if page.scale() > 1:
        page.pinch(*how)
    assert page.scale() == 1, f"the page is still {page.scale():.2f} times its size"
    assert buttons_in_sight(page) == 9, f"{buttons_in_sight(page)} buttons are in sight"
    assert page.saved() is None, "the pinch changed him"
    assert page.is_oops_dimmed()


def check_two_fingers_stroke(page, width, height):
    page.pinch(width / 2, height * 0.6, 40, 160)
    assert page.scale() == 1, "two fingers on him zoomed"
    assert page.saved() is not None, "two fingers on him didn't stroke"


def enlarge(page, zoom):
    page.send("Emulation.setPageScaleFactor", pageScaleFactor=zoom)
    page.pass_frames()
    assert page.scale() > 1, "the page wasn't enlarged"


with open_page(before_each_load=NO_PAINT) as page:
    # A tablet goes back to normal size by itself, and a laptop's touch screen needs the pinch.
    for mobile in [True, False]:
        for width, height, x, y, is_reloaded in [
            (820, 1180, 300, 700, False),
            (820, 1180, 300, 700, True),
            (1180, 820, 590, 410, False),
            (390, 800, 195, 400, False),
        ]:
            print(f"the help, at {width} by {height}, mobile: {mobile}", flush=True)
            page.first_visit(width, height, touch=True, mobile=mobile)
            enlarge_help(page, x, y)
            if is_reloaded:
                page.reload()
            else:
                page.tap("Let’s play")
            assert page.ask("document.querySelector('dialog') == null"), "the help is still open"
            assert page.scale() == 1 or not mobile, "it didn't go back by itself"
            check_way_back(page, width / 2, height * 0.6, 340, 160)
            check_two_fingers_stroke(page, width, height)

    # Whatever enlarged the page, and whichever tool is in hand, any pinch is a safe way back.
    draw = random.Random(1)
    for tool in ["Ruffle", "Comb", "Snowball", "Bow"] * 2:
        (width, height) = draw.choice([(390, 800), (667, 375), (600, 700)])
        zoom = draw.choice([1.02, 1.3, 2.5])
        print(f"{tool}, at {width} by {height}, {zoom} times", flush=True)
        page.first_visit(width, height, touch=True)
        page.tap(tool)
        enlarge(page, zoom)
        (x, y) = (width * draw.uniform(0.42, 0.58), height * draw.uniform(0.3, 0.95))
        how = (x, y, width * 0.8, width * 0.1, draw.choice([0, 12, 40]))
        if zoom > 2:
            # Chromium ignores fingers that are close together, so a small screen needs two pinches.
            page.pinch(*how)
        check_way_back(page, *how)
        page.tap("Ruffle")
        check_two_fingers_stroke(page, width, height)

    print("a mouse, on an enlarged page", flush=True)
    page.first_visit(600, 700)
    enlarge(page, 1.3)
    page.drag((250, 400), (350, 400))
    assert page.saved() is not None, "the mouse didn't stroke"
