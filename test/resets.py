"""Resets the graphics and checks the scene, for test/graphics.py and slow/graphics.py."""
import time

GPU = [
    "--enable-gpu", "--use-angle=swiftshader", "--enable-unsafe-swiftshader",
    "--ignore-gpu-blocklist", "--enable-gpu-rasterization",
    # Otherwise Chromium gives up on the GPU after a few resets.
    "--disable-gpu-process-crash-limit",
]

WATCH_CANVASES = """window.resets = 0
addEventListener('contextrestored', () => resets++, { capture: true })

const pens = new Set(), getContext = HTMLCanvasElement.prototype.getContext
HTMLCanvasElement.prototype.getContext = function (...options) {
  const pen = getContext.apply(this, options)
  pens.add(pen)
  return pen
}

async function wipe(order) {
  const lost = order.map(i => [...pens][i])
  for (const pen of lost) pen.canvas.dispatchEvent(new Event('contextlost'))
  for (const pen of lost) {
    await new Promise(requestAnimationFrame)
    pen.reset()
    pen.canvas.dispatchEvent(new Event('contextrestored'))
  }
}"""


def scenery(page):
    """The color and opacity of each spot of a grid, on both sides of him. It's read from a copy,
    since Chromium takes a canvas that's often read off the GPU."""
    return page.ask("""{
      const copy = new OffscreenCanvas(40, 20).getContext('2d', { willReadFrequently: true })
      copy.drawImage(document.querySelector('canvas'), 0, 0, 40, 20)
      const bytes = copy.getImageData(0, 0, 40, 20).data;
      [...Array(800).keys()].filter(i => Math.abs(i % 40 - 19.5) > 12)
        .map(i => [...bytes.slice(i * 4, i * 4 + 4)])
    }""")


def check_scenery(page, before):
    now = scenery(page)
    assert all(spot[3] == 255 for spot in now), "some of the canvas is blank, so it shows trails"

    # Flakes and birds pass in front of a few spots.
    alike = sum(max(abs(a - b) for a, b in zip(*pair)) < 12 for pair in zip(before, now))
    assert alike >= len(now) * 0.9, f"only {alike} of {len(now)} spots are as they were"


def reset_graphics(page):
    resets = page.ask("resets")
    page.send_to(None, "Browser.crashGpuProcess")
    page.wait_for(f"resets > {resets}")


def settled_scenery(page):
    """A change of season would draw the landscape again, so this waits for that to end."""
    time.sleep(5)
    page.pass_frames(10)
    return scenery(page)


def check_recovery(page, before, harm):
    (saved, least_spring) = (page.saved(), page.spring())
    harm()
    time.sleep(1)
    # On an emulated GPU, one frame can take longer than that.
    page.pass_frames(1)
    check_scenery(page, before)
    assert page.saved() == saved and page.spring() >= least_spring
    assert not page.is_oops_dimmed()


def first_ruffle(page):
    page.first_visit(900, 600)
    page.drag((430, 440), (470, 440))


def bring_spring(page):
    """How many snowballs that takes depends on where his shakes fall among them."""
    while page.spring() < 100:
        for _ in range(32):
            page.press("s")
        page.pass_frames(10)
