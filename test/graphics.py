#!/usr/bin/env -S python3 -B
"""After the browser resets its graphics, the whole scene shows again, and play goes on."""
import itertools
import time

from chromium import open_page

GPU = [
    "--enable-gpu", "--use-angle=swiftshader", "--enable-unsafe-swiftshader",
    "--ignore-gpu-blocklist", "--enable-gpu-rasterization",
    # Otherwise Chromium gives up on the GPU after a few resets.
    "--disable-gpu-process-crash-limit",
]

WATCH_CANVASES = """window.resets = 0
addEventListener('contextrestored', () => resets++, { capture: true })

const pens = new Set(), getContext = HTMLCanvasElement.prototype.getContext
HTMLCanvasElement.prototype.getContext = function (...options) {
  const pen = getContext.apply(this, options)
  pens.add(pen)
  return pen
}

async function wipe(order) {
  const lost = order.map(i => [...pens][i])
  for (const pen of lost) pen.canvas.dispatchEvent(new Event('contextlost'))
  for (const pen of lost) {
    await new Promise(requestAnimationFrame)
    pen.reset()
    pen.canvas.dispatchEvent(new Event('contextrestored'))
  }
}"""


def scenery(page):
    """The color and opacity of each spot of a grid, on both sides of him. It's read from a copy,
    since Chromium takes a canvas that's often read off the GPU."""
    return page.ask("""{
      const copy = new OffscreenCanvas(40, 20).getContext('2d', { willReadFrequently: true })
      copy.drawImage(document.querySelector('canvas'), 0, 0, 40, 20)
      const bytes = copy.getImageData(0, 0, 40, 20).data;
      [...Array(800).keys()].filter(i => Math.abs(i % 40 - 19.5) > 12)
        .map(i => [...bytes.slice(i * 4, i * 4 + 4)])
    }""")


def check_scenery(page, before):
    now = scenery(page)
    assert all(spot[3] == 255 for spot in now), "some of the canvas is blank, so it shows trails"

    # Flakes and birds pass in front of a few spots.
    alike = sum(max(abs(a - b) for a, b in zip(*pair)) < 12 for pair in zip(before, now))
    assert alike >= len(now) * 0.9, f"only {alike} of {len(now)} spots are as they were"


def reset_graphics(page):
    resets = page.ask("resets")
    page.send_to(None, "Browser.crashGpuProcess")
    page.wait_for(f"resets > {resets}")


def spring(page):
    return page.ask("parseInt(document.querySelector('.spring .number')?.textContent ?? 100)")


def press(page, key):
    for kind in ["keyDown", "keyUp"]:
        page.send("Input.dispatchKeyEvent", type=kind, key=key)


def settled_scenery(page):
    """A change of season would draw the landscape again, so this waits for that to end."""
    time.sleep(5)
    page.pass_frames(10)
    return scenery(page)


def check_recovery(page, before, harm):
    (saved, least_spring) = (page.saved(), spring(page))
    harm()
    time.sleep(1)
    # On an emulated GPU, one frame can take longer than that.
    page.pass_frames(1)
    check_scenery(page, before)
    assert page.saved() == saved and spring(page) >= least_spring
    assert page.ask("document.querySelector('[aria-label=Oops]').ariaDisabled") == "false"


def reset_and_wave(page):
    reset_graphics(page)
    for y in range(100, 500, 80):
        page.mouse("mouseMoved", (100, y))
    page.mouse("mouseMoved", (450, 300))


def first_ruffle(page):
    page.first_visit(900, 600)
    page.drag((430, 440), (470, 440))


def bring_spring(page):
    """How many snowballs that takes depends on where his shakes fall among them."""
    while spring(page) < 100:
        for _ in range(32):
            press(page, "s")
        page.pass_frames(10)


if __name__ == "__main__":
    with open_page(*GPU, before_each_load=WATCH_CANVASES) as page:
        first_ruffle(page)
        before = settled_scenery(page)
        for _ in range(2):
            print("a reset in winter", flush=True)
            check_recovery(page, before, lambda: reset_and_wave(page))

    # A browser may take any canvas, shown or not, and give each back in its own time.
    with open_page(before_each_load=WATCH_CANVASES) as page:
        first_ruffle(page)
        bring_spring(page)
        before = settled_scenery(page)
        count = page.ask("pens.size")
        for size in range(1, count + 1):
            for order in itertools.permutations(range(count), size):
                print(f"in spring, canvases {order} come back blank", flush=True)
                check_recovery(page, before, lambda: page.ask(f"wipe({list(order)})"))
