#!/usr/bin/env -S python3 -B
"""After the browser resets its graphics, the whole scene shows again, and play goes on."""
import time

from chromium import open_page

GPU = [
    "--enable-gpu", "--use-angle=swiftshader", "--enable-unsafe-swiftshader",
    "--ignore-gpu-blocklist", "--enable-gpu-rasterization",
    # Otherwise Chromium gives up on the GPU after a few resets.
    "--disable-gpu-process-crash-limit",
]

COUNT_RESETS = """window.resets = 0
addEventListener('contextrestored', () => resets++, { capture: true })"""


def scenery(page):
    """The color and opacity of each spot of a grid, on both sides of him. It's read from a copy,
    since Chromium takes a canvas that's often read off the GPU."""
    return page.ask("""{
      const copy = new OffscreenCanvas(40, 20).getContext('2d', { willReadFrequently: true })
      copy.drawImage(document.querySelector('canvas'), 0, 0, 40, 20)
      const bytes = copy.getImageData(0, 0, 40, 20).data;
      [...Array(800).keys()].filter(i => Math.abs(i % 40 - 19.5) > 12)
        .map(i => [...bytes.slice(i * 4, i * 4 + 4)])
    }""")


def check_scenery(page, before):
    now = scenery(page)
    assert all(spot[3] == 255 for spot in now), "some of the canvas is blank, so it shows trails"

    # Flakes and birds pass in front of a few spots.
    alike = sum(max(abs(a - b) for a, b in zip(*pair)) < 12 for pair in zip(before, now))
    assert alike >= len(now) * 0.9, f"only {alike} of {len(now)} spots are as they were"


def reset_graphics(page):
    resets = page.ask("resets")
    page.send_to(None, "Browser.crashGpuProcess")
    page.wait_for(f"resets > {resets}")


def spring(page):
    return page.ask("parseInt(document.querySelector('.spring .number')?.textContent ?? 100)")


with open_page(*GPU, before_each_load=COUNT_RESETS) as page:
    page.first_visit(900, 600)
    page.drag((430, 440), (470, 440))
    time.sleep(3)
    (before, saved, least_spring) = (scenery(page), page.saved(), spring(page))
    for _ in range(2):
        reset_graphics(page)
        time.sleep(1)
        for y in range(100, 500, 80):
            page.mouse("mouseMoved", (100, y))
        page.mouse("mouseMoved", (450, 300))
        page.pass_frames()
        check_scenery(page, before)
        assert page.saved() == saved and spring(page) >= least_spring
        assert page.ask("document.querySelector('[aria-label=Oops]').ariaDisabled") == "false"
