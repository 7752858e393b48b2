#!/usr/bin/env python3
"""Checks that the built page's clicks take up a new tempo, and that none is skipped or doubled."""
from beat_player import STALL, at_time, late_output, listen, next_clicks, press, slide, slider_to
from built_site import open_site


def start_beat(tab, tempo):
    """Returns the time at which the first click of a beat of Four is heard."""
    tab.load(1280, 800)
    slide(tab, ".tempo input", tempo)
    tab.click(".keep-time input")
    return next_clicks(tab, 1)[0]["heard"]


def expect_turns_at(tab, tempos):
    clicks = next_clicks(tab, 4 * len(tempos) + 1)
    due = clicks[0]["heard"]
    for number, click in enumerate(clicks):
        due += 15_000 / tempos[(number - 1) // 4] if number > 0 else 0
        assert abs(click["heard"] - due) <= 5, f"click {number} is {click['heard'] - due} ms out"
        assert (click["peak"] > 0.4) == (number % 4 == 0), f"click {number} is {click}"


def a_change_waits_for_a_strong_click_half_a_second_away(tab):
    first = start_beat(tab, 30)
    at_time(tab, first + 700, slider_to(40))

    # This is too late for the strong click at 3500, and the page then stalls over that click.
    at_time(tab, first + 3300, slider_to(20))
    at_time(tab, first + 3320, STALL)
    for ms, letter in zip([5200, 5500, 5800, 6100], "XXXZ"):
        at_time(tab, first + ms, press(letter))
    expect_turns_at(tab, [30, 40, 40, 20, 22])


def a_storm_of_changes_leaves_every_turn_whole_and_even(tab):
    first = start_beat(tab, 50)
    for step in range(600):
        at_time(tab, first + 13 * step, slider_to([35, 42, 50][step % 3]))
    strong = [click["heard"] for click in next_clicks(tab, 29)[::4]]
    tempos = [round(60_000 / (after - before)) for before, after in zip(strong, strong[1:])]
    assert set(tempos) <= {35, 42, 50}, tempos
    expect_turns_at(tab, tempos)


def a_very_late_output_waits_for_a_click_that_can_still_be_moved(tab):
    first = start_beat(tab, 30)
    at_time(tab, first + 1200, slider_to(50))
    expect_turns_at(tab, [30, 30, 50])


def main():
    with open_site() as tab:
        listen(tab, late_output(250))
        a_change_waits_for_a_strong_click_half_a_second_away(tab)
        a_storm_of_changes_leaves_every_turn_whole_and_even(tab)
    with open_site() as tab:
        listen(tab, late_output(1500))
        a_very_late_output_waits_for_a_click_that_can_still_be_moved(tab)


main()
