#!/usr/bin/env python3
"""Checks that wherever the hand circles, the whole dial is inside the pad and can be read.

This drives the built site in Chromium, and measures every shape that the dial draws.
"""
import math, sys

from built_site import PAD_HEIGHT, PAD_WIDTH, open_site, toward_middle

# The hub is at the hand's center if that's this far from every edge.
MARGIN = 100

# Lists the shapes that reach past the pad's edge, with their strokes.
CUT_OFF = """(() => {
  const pad = document.querySelector("#pad").getBoundingClientRect();
  return [...document.querySelectorAll("#pad .dial :not(g)")].filter(shape => {
    const box = shape.getBoundingClientRect(), {a, b} = shape.getScreenCTM();
    const edge = parseFloat(getComputedStyle(shape).strokeWidth) / 2 * Math.hypot(a, b);
    return box.left - edge < pad.left || box.right + edge > pad.right
      || box.top - edge < pad.top || box.bottom + edge > pad.bottom;
  }).map(shape => shape.closest("[class]").classList[0]);
})()"""

SMALLEST_TEXT = """Math.min(...[...document.querySelectorAll("#pad .dial text")].map(text => {
  const {a, b} = text.getScreenCTM();
  return parseFloat(getComputedStyle(text).fontSize) * Math.hypot(a, b);
}))"""


def find_faults(tab, x, y):
    faults = [f"{shape} is cut off" for shape in sorted(set(tab.run(CUT_OFF)))]

    hub = tab.box("#pad .hub")
    center = (hub["x"] + hub["width"] / 2, hub["y"] + hub["height"] / 2)
    has_room = min(x, y, PAD_WIDTH - x, PAD_HEIGHT - y) >= MARGIN
    if has_room and math.dist(center, tab.in_window(x, y)) > 2:
        faults.append("the hub is elsewhere")

    across = tab.box("#pad .face")["width"] * PAD_WIDTH / tab.pad["width"]
    if (x, y) == (PAD_WIDTH / 2, PAD_HEIGHT / 2) and abs(across - 344) > 0.5:
        faults.append(f"the dial is {across} across")
    if tab.box("#pad .dial .guide")["width"] < 12:
        faults.append("the guide is too small to follow")
    if tab.run(SMALLEST_TEXT) < 9 or tab.box("#pad .earlier circle")["width"] < 4:
        faults.append("the dial is too small to read")
    return [f"{tab.run('innerWidth')} wide, circling ({x}, {y}): {fault}" for fault in faults]


def check_full_dial(tab, x, y, radius=78):
    """Fills every ring with marks that lie straight toward the edges, where they reach furthest."""
    start = 30 * round(toward_middle(x, y) / 30)
    angles = range(start, start + 5 * 360, 30)
    with tab.circling(x, y, radius, angles, lambda angle: 0.02 if angle % 90 == 30 else 0.2):
        marks = tab.run("document.querySelectorAll('#pad .earlier .mark').length")
        assert marks == 12, f"circling ({x}, {y}) left {marks} earlier marks"
        return find_faults(tab, x, y)


def main():
    inside = [(260, 225), (260, 337), (410, 225), (MARGIN, MARGIN), (420, 350)]
    edges = [(0, 225), (260, 0), (PAD_WIDTH, PAD_HEIGHT)]
    faults = []
    with open_site() as tab:
        for width in [1280, 390]:
            tab.load(width, 800, pattern="Four")
            tab.on(".keep-time input", "click()")
            faults += check_full_dial(tab, 65, 65, radius=55)
            for x, y in inside + edges:
                faults += check_full_dial(tab, x, y)
    sys.exit("\n".join(faults) or 0)


main()
