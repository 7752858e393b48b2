#!/usr/bin/env python3
"""Checks that a melody key can't be left down by something that takes the keyboard from the page.

A page test never opens the browser's own menus, so this drives the built site in Chromium.
"""
from built_site import open_site, wait_for


def expect_note(tab, note, when):
    wait_for(f"{note} {when}", lambda: tab.on("#instrument .note", "textContent"), note.__eq__)


def a_key_is_let_go_while_the_tunes_are_listed(tab):
    tab.load(1280, 1000)
    tab.key("keyDown", "K")
    expect_note(tab, "A′", "while K is down")
    tab.click("select")
    wait_for("the list of tunes", lambda: tab.on("select", "matches(':open')"), bool)
    tab.key("keyUp", "K")
    expect_note(tab, "G", "once K is up")


def main():
    with open_site() as tab:
        a_key_is_let_go_while_the_tunes_are_listed(tab)


main()
