#!/usr/bin/env python3
"""Pinches and drags the built page on a phone's screen. A page test can't see the browser's zoom."""
import sys
import time

sys.dont_write_bytecode = True
from chromium import open_site

# Where caravan 1's first bundle balances, in its own units.
TRUE_POINT = (19, 20)


def view(tab):
    """The zoom, and the corner of the page that the screen starts at."""
    zoom, left, top = tab.run("() => [visualViewport.scale, visualViewport.pageLeft, visualViewport.pageTop]")
    return zoom, complex(left, top)


def true_point(tab):
    """A place is x + yj, in the page's pixels from the corner of the screen."""
    return complex(*tab.run("""(x, y) => {
      const place = new DOMPoint(x, y).matrixTransform(document.querySelector(".bundle").getScreenCTM());
      return [place.x - visualViewport.offsetLeft, place.y - visualViewport.offsetTop];
    }""", *TRUE_POINT))


def touch(tab, step, places):
    points = [dict(id=i, x=place.real, y=place.imag) for i, place in enumerate(places)]
    tab.call("Input.dispatchTouchEvent", type=step, touchPoints=points)
    time.sleep(0.03)


def slide(tab, starts, ends):
    """Puts each finger down in turn, and moves them together. They're left on the screen."""
    for count in range(len(starts)):
        touch(tab, "touchStart", starts[: count + 1])
    for step in range(1, 11):
        touch(tab, "touchMove", [start + (end - start) * step / 10 for start, end in zip(starts, ends)])


with open_site("/?caravan=1") as tab:
    tab.set_screen(390, 800, "light", is_phone=True)
    time.sleep(1)  # Waits out the guard against double presses.

    # Chromium takes no notice of a pinch until the fingers are well apart.
    truth = true_point(tab)
    slide(tab, [truth - 60j, truth + 60j], [truth - 150j, truth + 150j])
    touch(tab, "touchEnd", [])
    time.sleep(0.5)
    assert view(tab)[0] > 1.5, f"a pinch left the zoom at {view(tab)[0]}"
    assert not tab.texts(".pin, .crosshair, .stray"), "a pinch left a mark"

    # There's now room to scroll every way.
    before, truth = view(tab), true_point(tab)
    slide(tab, [truth + 30 + 40j], [truth])
    assert view(tab) == before, f"one finger moved the page from {before} to {view(tab)}"
    assert tab.texts(".crosshair"), "one finger doesn't aim"
    touch(tab, "touchEnd", [])
    tab.wait_for(".confession")
    assert tab.texts(".confession") == ["Your pin went right through the true point."], tab.texts(".confession")
