#!/usr/bin/env python3
"""Checks that the built page's clicks are even, and that a buzz is timed by when they're heard.

The browser is made to report an output that's 250 ms late, as wireless headphones are, with a clock
that runs 0.3% slow. That's far worse than a real one, and it doesn't depend on this machine's load.
"""
import time

from beat_player import STALL, expect_turns_at, late_output, listen, next_clicks, play, start_beat
from built_site import open_site, slide


def expect_silence(tab):
    time.sleep(1)
    tab.run("clicks.length = 0")
    time.sleep(1.5)
    assert tab.run("clicks") == []


def the_beat_is_even_through_a_stall(tab):
    tab.load(1280, 800, pattern="Three")
    start_beat(tab, 37)
    next_clicks(tab, 2)
    time.sleep(0.3)
    tab.run(STALL)
    expect_turns_at(tab, [37] * 4, strokes=3)


def it_stops_when_it_should_and_restarts_on_a_strong_click(tab):
    tab.run("dispatchEvent(new Event('blur'))")
    expect_silence(tab)
    tab.run("dispatchEvent(new Event('focus'))")
    expect_turns_at(tab, [37], strokes=3)
    tab.run(slide("volume", 0))
    expect_silence(tab)
    tab.click(".keep-time input")
    tab.run(slide("volume", 70))
    expect_silence(tab)


def flicks_on_the_clicks_as_they_are_heard_are_in_time(tab):
    tab.load(1280, 800, pattern="Four")
    play(tab, start_beat(tab, 50), [0, 300, 600, 900, 1200, 1500, 1910, 2130])
    first, second = tab.texts("li title")
    assert first == "Turn 1. In time: a clean coup de quatre.", first
    assert second.startswith("Turn 2. Right places, but buzz 3 was "), second
    assert abs(int(second.split()[-5]) - 110) <= 20, second


def main():
    with open_site() as tab:
        listen(tab, late_output(250))
        the_beat_is_even_through_a_stall(tab)
        it_stops_when_it_should_and_restarts_on_a_strong_click(tab)
        flicks_on_the_clicks_as_they_are_heard_are_in_time(tab)


main()
