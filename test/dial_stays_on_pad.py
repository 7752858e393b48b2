#!/usr/bin/env python3
"""Checks that the dial paints nothing on the scoreboard or the controls around the pad.

A page test can't read what an SVG paints. So this drives the built site in Chromium, and compares
pictures of those parts with the dial shown and with it hidden.
"""
import sys

from built_site import PAD_HEIGHT, PAD_WIDTH, flick_after, open_site, toward_middle

KEPT_CLEAR = [".scoreboard", ".crank-side > header", ".hover-switch"]

# The hand's circle is 30% of the pad's width across.
RADIUS = 0.15 * PAD_WIDTH


def check_dial(tab, x, y):
    """Returns what's wrong with the dial of a hand that circles (x, y)."""
    parts = ["#pad", *KEPT_CLEAR]
    shown = {part: tab.picture(part) for part in parts}

    # Taking the dial away would rearrange the page's layers, and smooth other edges differently.
    tab.on("#pad .dial", "style.cssText = 'fill-opacity: 0; stroke-opacity: 0'")
    painted = [part for part in parts if tab.picture(part) != shown[part]]
    tab.on("#pad .dial", "style.cssText = ''")
    if painted == ["#pad"]:
        return []
    return [f"{tab.run('innerWidth')} wide, circling ({x:g}, {y:g}): the dial shows in {painted}"]


def quarter_flicks(ms):
    stroke, since = divmod(ms, 500)
    return 0.08 * ms + 50 * stroke + flick_after(since)


def play_low_on_the_pad(tab):
    x, y = PAD_WIDTH / 2, PAD_HEIGHT * 3 / 4
    with tab.circling(x, y, RADIUS, [quarter_flicks(report * 1000 / 60) for report in range(230)]):
        remark = tab.on(".remark", "textContent")
        assert remark == "That counts: a clean coup de quatre.", remark
        third = tab.box("#pad .earlier .mark:nth-child(3) circle")
        assert third["bottom"] <= tab.pad["bottom"], "the third buzz's mark is out of sight"
        return check_dial(tab, x, y)


def check_at_edge(tab, x, y):
    start = toward_middle(x, y)
    with tab.circling(x, y, RADIUS, [start + 30 * step for step in range(24)]):
        return check_dial(tab, x, y)


def main():
    faults = []
    with open_site() as tab:
        for width in [1280, 1000, 390]:
            tab.load(width, 800, pattern="Four")
            faults += play_low_on_the_pad(tab)

            # The dial comes nearest to the other parts from these edges.
            for y in [0, PAD_HEIGHT]:
                for x in [0, PAD_WIDTH / 2, PAD_WIDTH]:
                    faults += check_at_edge(tab, x, y)
    sys.exit("\n".join(faults) or 0)


main()
