#!/usr/bin/env -S python3 -B
"""Only the mouse's left button uses a tool. A page test can't drag with the others."""
from chromium import NO_PAINT, open_page

ACROSS_TUMMY = [(600, 450), (680, 450)]


def boxed(page):
    return page.ask("parseInt(document.querySelector('#boxed').textContent)")


def tummy_load(page):
    return page.ask("""parseInt([...document.querySelectorAll('.parts li')]
      .find(row => row.textContent.startsWith('Tummy')).querySelector('.number').textContent)""")


def has_tool_acted(page, button):
    before = tummy_load(page)
    page.drag(*ACROSS_TUMMY, button=button)

    # A snowball flies for 16 frames at most. It adds 12 points, and flakes far fewer meanwhile.
    page.pass_frames(30)
    was_hit = tummy_load(page) - before > 6
    return was_hit or page.saved() is not None or not page.is_oops_dimmed() or boxed(page) != 2


with open_page(before_each_load=NO_PAINT) as page:
    for tool in ["Ruffle", "Comb", "Snowball", "Bow"]:
        print(tool, flush=True)
        page.first_visit(1280, 800)
        page.click(tool)
        for button in ["right", "middle"]:
            assert not has_tool_acted(page, button), f"the {button} button used it"
        assert has_tool_acted(page, "left"), "the left button didn't use it"
