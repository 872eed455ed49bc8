#!/usr/bin/env -S python3 -B
"""A child can always get back to the buttons without spoiling his fur."""
import random

from chromium import open_page


def scale(page):
    return page.ask("visualViewport.scale")


def touch(page, kind, points):
    """The points are on the screen. Chromium wants them in the pixels of the enlarged page."""
    zoom = scale(page)
    fingers = [{"x": x / zoom, "y": y / zoom, "id": id} for id, (x, y) in enumerate(points)]
    page.send("Input.dispatchTouchEvent", type=kind, touchPoints=fingers)


def pinch(page, x, y, start, end, head_start=0):
    """Moves two fingers, on either side of a point of the screen, from one gap to another. The
    first may come down early, and slide this far before the second does."""
    if head_start:
        touch(page, "touchStart", [(x - start / 2, y - head_start)])
        touch(page, "touchMove", [(x - start / 2, y)])
    for step in range(9):
        reach = (start + (end - start) * step / 8) / 2
        touch(page, "touchMove" if step else "touchStart", [(x - reach, y), (x + reach, y)])
    touch(page, "touchEnd", [])
    page.pass_frames()


def middle_of(page, name):
    """Scrolls to a button if the page is enlarged, and returns where to touch it."""
    return page.ask(f"""{{
      const button = [...document.querySelectorAll('button')]
        .find(it => (it.ariaLabel ?? it.textContent) == '{name}')
      button.scrollIntoView({{ block: 'nearest', inline: 'nearest' }})
      const box = button.getBoundingClientRect(), view = visualViewport;
      [box.x + box.width / 2 - view.offsetLeft, box.y + box.height / 2 - view.offsetTop]
        .map(length => length * view.scale)
    }}""")


def tap(page, name):
    touch(page, "touchStart", [middle_of(page, name)])
    touch(page, "touchEnd", [])
    page.pass_frames()


def buttons_in_sight(page):
    return page.ask("""[...document.querySelectorAll('button')].filter(button => {
      const box = button.getBoundingClientRect(), view = visualViewport
      return box.left >= view.offsetLeft && box.right <= view.offsetLeft + view.width
        && box.top >= view.offsetTop && box.bottom <= view.offsetTop + view.height
    }).length""")


def enlarge_help(page, x, y):
    tap(page, "Help")
    pinch(page, x, y, 160, 340)
    assert scale(page) > 1.5, "the help can't be enlarged"


def check_way_back(page, *how):
    if scale(page) > 1:
        pinch(page, *how)
    assert scale(page) == 1, f"the page is still {scale(page):.2f} times its size"
    assert buttons_in_sight(page) == 9, f"{buttons_in_sight(page)} buttons are in sight"
    assert page.saved() is None, "the pinch changed him"
    assert page.ask("document.querySelector('[aria-label=Oops]').ariaDisabled") == "true"


def check_two_fingers_stroke(page, width, height):
    pinch(page, width / 2, height * 0.6, 40, 160)
    assert scale(page) == 1, "two fingers on him zoomed"
    assert page.saved() is not None, "two fingers on him didn't stroke"


def enlarge(page, zoom):
    page.send("Emulation.setPageScaleFactor", pageScaleFactor=zoom)
    page.pass_frames()
    assert scale(page) > 1, "the page wasn't enlarged"


# Each move of a finger waits for a frame, and those are slow to paint without a GPU.
NO_PAINT = """for (const name of ['fill', 'stroke', 'drawImage']) {
  CanvasRenderingContext2D.prototype[name] = () => {}
}"""

with open_page(before_each_load=NO_PAINT) as page:
    # A tablet goes back to normal size by itself, and a laptop's touch screen needs the pinch.
    for mobile in [True, False]:
        for width, height, x, y, is_reloaded in [
            (820, 1180, 300, 700, False),
            (820, 1180, 300, 700, True),
            (1180, 820, 590, 410, False),
            (390, 800, 195, 400, False),
        ]:
            print(f"the help, at {width} by {height}, mobile: {mobile}", flush=True)
            page.first_visit(width, height, touch=True, mobile=mobile)
            enlarge_help(page, x, y)
            if is_reloaded:
                page.reload()
            else:
                tap(page, "Let’s play")
            assert page.ask("document.querySelector('dialog') == null"), "the help is still open"
            assert scale(page) == 1 or not mobile, "it didn't go back by itself"
            check_way_back(page, width / 2, height * 0.6, 340, 160)
            check_two_fingers_stroke(page, width, height)

    # Whatever enlarged the page, and whichever tool is in hand, any pinch is a safe way back.
    draw = random.Random(1)
    for tool in ["Ruffle", "Comb", "Snowball", "Bow"] * 2:
        (width, height) = draw.choice([(390, 800), (667, 375), (600, 700)])
        zoom = draw.choice([1.02, 1.3, 2.5])
        print(f"{tool}, at {width} by {height}, {zoom} times", flush=True)
        page.first_visit(width, height, touch=True)
        tap(page, tool)
        enlarge(page, zoom)
        (x, y) = (width * draw.uniform(0.42, 0.58), height * draw.uniform(0.3, 0.95))
        how = (x, y, width * 0.8, width * 0.1, draw.choice([0, 12, 40]))
        if zoom > 2:
            # Chromium ignores fingers that are close together, so a small screen needs two pinches.
            pinch(page, *how)
        check_way_back(page, *how)
        tap(page, "Ruffle")
        check_two_fingers_stroke(page, width, height)

    print("a mouse, on an enlarged page", flush=True)
    page.first_visit(600, 700)
    enlarge(page, 1.3)
    page.drag((250, 400), (350, 400))
    assert page.saved() is not None, "the mouse didn't stroke"
