#!/usr/bin/env python3
"""Checks that the dial paints nothing on the scoreboard or the controls around the pad.

A page test can't read what an SVG paints. So this drives the built site in Chromium, and compares
pictures of those parts with the dial shown and with it hidden.
"""
import contextlib, math, sys

from built_site import PAD_HEIGHT, PAD_WIDTH, open_site

KEPT_CLEAR = [".scoreboard", ".crank-side > header", ".hover-switch"]


@contextlib.contextmanager
def circling(tab, x, y, angles):
    """Holds the crank after going round a circle that's 30% of the pad's width across."""
    radius = 0.15 * PAD_WIDTH
    points = [(x + radius * math.sin(a), y - radius * math.cos(a)) for a in map(math.radians, angles)]
    tab.mouse("mousePressed", *points[0])
    for point in points:
        tab.mouse("mouseMoved", *point)
    yield
    tab.mouse("mouseReleased", *points[-1])


def check_dial(tab, x, y):
    """Returns what's wrong with the dial of a hand that circles (x, y)."""
    parts = ["#pad", *KEPT_CLEAR]
    shown = {part: tab.picture(part) for part in parts}

    # Taking the dial away would rearrange the page's layers, and smooth other edges differently.
    tab.on("#pad .dial", "style.cssText = 'fill-opacity: 0; stroke-opacity: 0'")
    painted = [part for part in parts if tab.picture(part) != shown[part]]
    tab.on("#pad .dial", "style.cssText = ''")
    if painted == ["#pad"]:
        return []
    return [f"{tab.run('innerWidth')} wide, circling ({x:g}, {y:g}): the dial shows in {painted}"]


def quarter_flicks(ms):
    stroke, since = divmod(ms, 500)
    progress = min(since / 130, 1)
    return 0.08 * ms + 50 * (stroke + progress - math.sin(math.tau * progress) / math.tau)


def play_low_on_the_pad(tab):
    x, y = PAD_WIDTH / 2, PAD_HEIGHT * 3 / 4
    with circling(tab, x, y, [quarter_flicks(report * 1000 / 60) for report in range(230)]):
        remark = tab.on(".remark", "textContent")
        assert remark == "That counts: a clean coup de quatre.", remark
        third = tab.box("#pad .earlier .mark:nth-child(3) circle")
        assert third["bottom"] <= tab.pad["bottom"], "the third buzz's mark is out of sight"
        return check_dial(tab, x, y)


def circle_around(tab, x, y):
    # The press has to land on the pad, so it's on the side of the circle that faces the middle.
    start = math.degrees(math.atan2(PAD_WIDTH / 2 - x, y - PAD_HEIGHT / 2))
    with circling(tab, x, y, [start + 30 * step for step in range(24)]):
        return check_dial(tab, x, y)


def main():
    faults = []
    with open_site() as tab:
        for width in [1280, 1000, 390]:
            tab.load(width, 800)
            faults += play_low_on_the_pad(tab)

            # The dial comes nearest to the other parts from these edges.
            for y in [0, PAD_HEIGHT]:
                for x in [0, PAD_WIDTH / 2, PAD_WIDTH]:
                    faults += circle_around(tab, x, y)
    sys.exit("\n".join(faults) or 0)


main()
