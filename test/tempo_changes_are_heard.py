#!/usr/bin/env python3
"""Checks that the built page's clicks take up a new tempo, and that none is skipped or doubled."""
from beat_player import (STALL, at_time, expect_turns_at, late_output, listen, next_clicks, press,
                         start_beat)
from built_site import open_site, slide


def a_change_waits_for_a_strong_click_half_a_second_away(tab):
    tab.load(1280, 800, pattern="Four")
    first = start_beat(tab, 30)
    at_time(tab, first + 700, slide("tempo", 40))

    # This is too late for the strong click at 3500, and the page then stalls over that click.
    at_time(tab, first + 3300, slide("tempo", 20))
    at_time(tab, first + 3320, STALL)
    for ms, letter in zip([5200, 5500, 5800, 6100], "XXXZ"):
        at_time(tab, first + ms, press(letter))
    expect_turns_at(tab, [30, 40, 40, 20, 22])


def a_storm_of_changes_leaves_every_turn_whole_and_even(tab):
    tab.load(1280, 800, pattern="Four")
    first = start_beat(tab, 50)
    for step in range(600):
        at_time(tab, first + 13 * step, slide("tempo", [35, 42, 50][step % 3]))
    strong = [click["heard"] for click in next_clicks(tab, 29)[::4]]
    tempos = [round(60_000 / (after - before)) for before, after in zip(strong, strong[1:])]
    assert set(tempos) <= {35, 42, 50}, tempos
    expect_turns_at(tab, tempos)


def a_very_late_output_waits_for_a_click_that_can_still_be_moved(tab):
    tab.load(1280, 800, pattern="Four")
    first = start_beat(tab, 30)
    at_time(tab, first + 1200, slide("tempo", 50))
    expect_turns_at(tab, [30, 30, 50])


def main():
    with open_site() as tab:
        listen(tab, late_output(250))
        a_change_waits_for_a_strong_click_half_a_second_away(tab)
        a_storm_of_changes_leaves_every_turn_whole_and_even(tab)
    with open_site() as tab:
        listen(tab, late_output(1500))
        a_very_late_output_waits_for_a_click_that_can_still_be_moved(tab)


main()
