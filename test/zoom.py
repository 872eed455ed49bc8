#!/usr/bin/env -S python3 -B
"""A child can always get back to the buttons without spoiling his fur."""
import random

from chromium import open_page


def scale(page):
    return page.ask("visualViewport.scale")


def touch(page, kind, points):
    fingers = [{"x": x, "y": y, "id": id} for id, (x, y) in enumerate(points)]
    page.send("Input.dispatchTouchEvent", type=kind, touchPoints=fingers)


def pinch(page, x, y, start, end, head_start=0):
    """Moves two fingers, on either side of a point of the screen, from one gap to another. The
    first may come down early, and slide this far before the second does."""
    if head_start:
        touch(page, "touchStart", [(x - start / 2, y - head_start)])
        touch(page, "touchMove", [(x - start / 2, y)])
    for step in range(9):
        reach = (start + (end - start) * step / 8) / 2
        touch(page, "touchMove" if step else "touchStart", [(x - reach, y), (x + reach, y)])
    touch(page, "touchEnd", [])
    page.pass_frames()


def middle_of(page, name):
    """Scrolls to a button if the page is enlarged, and returns where to touch it."""
    return page.ask(f"""{{
      const button = [...document.querySelectorAll('button')]
        .find(it => (it.ariaLabel ?? it.textContent) == '{name}')
      button.scrollIntoView({{ block: 'nearest', inline: 'nearest' }})
      const box = button.getBoundingClientRect(), view = visualViewport;
      [box.x + box.width / 2 - view.offsetLeft, box.y + box.height / 2 - view.offsetTop]
    }}""")


def tap(page, name):
    touch(page, "touchStart", [middle_of(page, name)])
    touch(page, "touchEnd", [])
    page.pass_frames()


def buttons_in_sight(page):
    return page.ask("""[...document.querySelectorAll('button')].filter(button => {
      const box = button.getBoundingClientRect(), view = visualViewport
      return box.left >= view.offsetLeft && box.right <= view.offsetLeft + view.width
        && box.top >= view.offsetTop && box.bottom <= view.offsetTop + view.height
    }).length""")


def enlarge_help(page, x, y):
    tap(page, "Help")
    pinch(page, x, y, 160, 340)
    assert scale(page) > 1.5, "the help can't be enlarged"
    tap(page, "Let’s play")
    assert page.ask("document.querySelector('dialog') == null"), "the help is still open"


def check_way_back(page, across=0.5, down=0.5, head_start=0):
    (width, height) = page.ask("[visualViewport.width, visualViewport.height]")
    if scale(page) > 1:
        pinch(page, width * across, height * down, width * 0.8, width * 0.1, head_start)
    assert scale(page) == 1, f"the page is still {scale(page):.2f} times its size"
    assert buttons_in_sight(page) == 9, f"{buttons_in_sight(page)} buttons are in sight"
    assert page.saved() is None, "the pinch changed him"


def check_two_fingers_stroke(page, width, height):
    pinch(page, width / 2, height * 0.6, 40, 160)
    assert scale(page) == 1, "two fingers on him zoomed"
    assert page.saved() is not None, "two fingers on him didn't stroke"


with open_page() as page:
    for width, height, x, y, is_reloaded in [
        (820, 1180, 300, 700, False),
        (820, 1180, 300, 700, True),
        (1180, 820, 590, 410, False),
        (390, 800, 195, 400, False),
    ]:
        print(f"the help, at {width} by {height}", flush=True)
        page.first_visit(width, height, touch=True, mobile=True)
        enlarge_help(page, x, y)
        if is_reloaded:
            page.reload()
        check_way_back(page)
        check_two_fingers_stroke(page, width, height)

    # Whatever enlarged the page, and whichever tool is in hand, any pinch is a safe way back.
    draw = random.Random(1)
    for tool in ["Ruffle", "Comb", "Snowball", "Bow"]:
        for mobile in [True, False]:
            (width, height) = draw.choice([(390, 800), (667, 375), (600, 700)])
            zoom = draw.choice([1.02, 1.3, 2.5])
            print(f"{tool}, at {width} by {height}, {zoom} times, mobile: {mobile}", flush=True)
            page.first_visit(width, height, touch=True, mobile=mobile)
            tap(page, tool)
            page.send("Emulation.setPageScaleFactor", pageScaleFactor=zoom)
            page.pass_frames()
            (across, down) = (draw.uniform(0.42, 0.58), draw.uniform(0.3, 0.95))
            check_way_back(page, across, down, head_start=draw.choice([0, 12, 40]))
            assert page.ask("document.querySelector('[aria-label=Oops]').ariaDisabled") == "true"
            tap(page, "Ruffle")
            check_two_fingers_stroke(page, width, height)
