#!/usr/bin/env python3
"""Plays long practices to the built page's real clicks, and listens to a minute of them.

This takes a few minutes, and goes by the browser's real audio clock, so it wants an idle machine.
Run `stet build`, and then `SITE=site/tmp/site slow/beat_in_real_time.py`.
"""
import pathlib, sys

sys.path.insert(0, str(pathlib.Path(__file__).parent.parent / "test"))
from beat_player import (STALL, at_time, expect_turns_at, listen, next_clicks, play, press,
                         start_beat)
from built_site import open_site


def expect_score(tab, *score):
    found = tab.texts(".scoreboard dd")
    assert found == list(score), found


def on_clicks(tempo, turns):
    return [click * 15_000 / tempo for click in range(4 * turns)]


def a_minute_of_clicks_does_not_drift(tab):
    tab.load(1280, 800, pattern="Three")
    start_beat(tab, 37)
    next_clicks(tab, 50)
    tab.run(STALL)
    expect_turns_at(tab, [37] * 37, strokes=3)


def lurching_turns_say_why_on_a_phone(tab):
    tab.load(390, 800, pattern="Four")
    pair = [0, 375, 750, 1125, 1500, 2125, 2750, 3375]
    play(tab, start_beat(tab, 30), [4000 * lap + ms for lap in range(3) for ms in pair])
    expect_score(tab, "6 of 6", "0", "6", "0 of 6", "0", "")
    for turn, buzz, ahead in [(6, "1", 500), (5, "4", 375)]:
        tab.click(f".scoreboard li:nth-child({turn}) button")
        words = tab.texts(".remark")[0].split()
        assert words[4] == buzz and abs(int(words[6]) - ahead) <= 20 and "ahead" in words, words


def only_six_in_a_row_raise_the_fastest(tab):
    tab.load(1280, 800, pattern="Four")
    for tempo in [40, 25]:
        play(tab, start_beat(tab, tempo), on_clicks(tempo, 6))
        expect_score(tab, "6 of 6", "0", "6", "6 of 6", "0", "40")
    strong_click = start_beat(tab, 50)
    for later in [0, 12_000]:
        play(tab, strong_click + later, on_clicks(50, 5))
    expect_score(tab, "10 of 10", "0", "6", "10 of 10", "0", "40")
    tab.load(1280, 800, pattern="Four")
    assert not tab.on(".keep-time input", "checked") and tab.on(".tempo input", "value") == "50"
    tab.click(".keep-time input")
    expect_score(tab, "0 of 0", "0", "6", "0 of 0", "0", "40")


def play_as_the_tempo_rises(tab, times):
    tab.load(1280, 800, pattern="Four")
    first = start_beat(tab, 30)
    for step in range(10):
        at_time(tab, first + 4200 + 110 * step, press("X"))
    play(tab, first, times, in_real_time=True)


def the_score_carries_on_through_a_change_of_tempo(tab):
    play_as_the_tempo_rises(tab, [*range(2000, 6000, 500), *range(6000, 10_500, 375)])

    # The hand has let go, which ends both runs.
    expect_score(tab, "5 of 5", "0", "5", "5 of 5", "0", "")
    habits = tab.texts(".habits dd")
    assert len(habits) == 4 and all(int(words.split()[0]) <= 20 for words in habits), habits
    play_as_the_tempo_rises(tab, range(2000, 8000, 500))
    expect_score(tab, "3 of 3", "0", "5", "2 of 3", "0", "")
    words = tab.texts(".remark")[0].split()
    assert words[4] == "4" and abs(int(words[6]) - 375) <= 20 and "behind" in words, words


def main():
    with open_site() as tab:
        listen(tab)
        a_minute_of_clicks_does_not_drift(tab)
        lurching_turns_say_why_on_a_phone(tab)
        only_six_in_a_row_raise_the_fastest(tab)
    with open_site() as tab:
        listen(tab)
        the_score_carries_on_through_a_change_of_tempo(tab)


main()
