#!/usr/bin/env python3
"""Checks that a melody key is let go when something takes the keyboard from the page, and only then.

A page test never opens the browser's own menus, so this drives the built site in Chromium. It holds
a key while it uses each kind of control in each way.
"""
import string, sys

from built_site import open_site

# One of each kind of control, including any that's added later, and some places that have none.
FIND_TARGETS = """{
  const controls = document.querySelectorAll("a, button, input, select, summary, textarea");
  const kinds = new Map([...controls].map(it => [[it.type, it.parentNode.className].join(), it]));
  const targets = [...kinds.values(), ...document.querySelectorAll("#pad, h1, body")];
  targets.forEach((it, i) => it.dataset.target = i);
  addEventListener("contextmenu", event => window.menuEvent = event, true);
  targets.map(it => `${it.localName} in ${it.parentNode.className || it.parentNode.localName}`);
}"""

ALT = 1

# Every letter but the K that's held, every digit and mark, and the keys that lie round them.
MARKS = {"`": "Backquote", "-": "Minus", "=": "Equal", "[": "BracketLeft", "]": "BracketRight",
         "\\": "Backslash", ";": "Semicolon", "'": "Quote", ",": "Comma", ".": "Period", "/": "Slash"}
STRAYS = [
    *[(it.lower(), f"Key{it}", ord(it), it.lower()) for it in string.ascii_uppercase if it != "K"],
    *[(it, f"Digit{it}", ord(it), it) for it in string.digits],
    *[(mark, code, 0, mark) for mark, code in MARKS.items()],
    ("é", "Digit2", 0, "é"), ("Dead", "BracketLeft", 0), ("Shift", "ShiftLeft", 16),
    ("CapsLock", "CapsLock", 20), ("Control", "ControlLeft", 17), ("Backspace", "Backspace", 8),
]


def press(tab, key, code, number, text="", modifiers=0):
    for kind in ["keyDown", "keyUp"]:
        tab.call("Input.dispatchKeyEvent", type=kind, key=key, code=code, modifiers=modifiers,
                 windowsVirtualKeyCode=number, text=text if kind == "keyDown" else "")


def by_key(*key):
    def use(tab, target):
        tab.on(target, "focus()")
        press(tab, *key)

    return use


def by_stray_keys(tab, target):
    tab.on(target, "focus()")
    for key in STRAYS:
        press(tab, *key)


def by_button(button):
    def use(tab, target):
        # The left edge of the body is the margin beside the page.
        box = tab.box(target)
        for kind in ["mousePressed", "mouseReleased"]:
            tab.call("Input.dispatchMouseEvent", type=kind, button=button, clickCount=1,
                     x=box["x"] + 8, y=box["y"] + box["height"] / 2)

    return use


WAYS = {
    "a click": by_button("left"),
    "a right click": by_button("right"),
    "Space": by_key(" ", "Space", 32, " "),
    "Enter": by_key("Enter", "Enter", 13, "\r"),
    "Alt+Down": by_key("ArrowDown", "ArrowDown", 40, "", ALT),
    "Alt+Up": by_key("ArrowUp", "ArrowUp", 38, "", ALT),
    "F4": by_key("F4", "F4", 115),
    "stray keys": by_stray_keys,
}


def note(tab):
    two_frames = "new Promise(done => requestAnimationFrame(() => requestAnimationFrame(done)))"
    tab.call("Runtime.evaluate", expression=two_frames, awaitPromise=True)
    return tab.on("#instrument .note", "textContent")


def hold_key_through(tab, use, target):
    """Returns what's wrong, if anything. K is the highest key, so no other can hide it."""
    tab.run("window.menuEvent = null")
    tab.key("keyDown", "K")
    assert note(tab) == "A′"
    use(tab, target)
    has_menu = tab.run("menuEvent?.defaultPrevented === false")
    is_listing = tab.run("!!document.querySelector('select:open')")
    was_cut_short = not has_menu and not is_listing and note(tab) != "A′"

    # A test's keys go round a context menu, though a player's would go to it.
    if not has_menu:
        tab.key("keyUp", "K")
    is_stuck = note(tab) != "G"

    press(tab, "Escape", "Escape", 27)
    tab.key("keyUp", "K")
    return "is stuck" if is_stuck else "was cut short" if was_cut_short else None


def main():
    faults = []
    with open_site() as tab:
        tab.load(1600, 1100, pattern="Four")
        for number, name in enumerate(tab.run(FIND_TARGETS)):
            for way, use in WAYS.items():
                if fault := hold_key_through(tab, use, f"[data-target='{number}']"):
                    faults.append(f"after {way} on the {name}, the note {fault}")
    sys.exit("\n".join(faults) or 0)


main()
