#!/usr/bin/env python3
"""Checks that playing the built page sends the right sound to the browser's output.

Page tests use a stand-in for the speaker. This uses the real one, with its audio thread, under the
browser's rule that sound has to wait for a press.
"""
import contextlib

from built_site import on_ring, open_site, slide, wait_for

# This runs before the page's own code, and puts an analyser in front of its output.
EAR = """
window.ears = [];
window.AudioContext = class extends AudioContext {
  constructor(options) {
    super(options);
    const ear = new AnalyserNode(this, {fftSize: 8192, smoothingTimeConstant: 0});
    ear.connect(this.destination);
    Object.defineProperty(this, "destination", {value: ear});
    ears.push(ear);
  }
};
window.listen = () => {
  if (ears.length != 1 || ears[0].context.state != "running") return null;
  const samples = new Float32Array(8192), decibels = new Float32Array(4096);
  ears[0].getFloatTimeDomainData(samples);
  ears[0].getFloatFrequencyData(decibels);
  const strength = hertz => {
    const bin = Math.round(hertz * 8192 / ears[0].context.sampleRate);
    return 10 ** (Math.max(...decibels.slice(bin - 1, bin + 2)) / 20);
  };
  // The drones are in A, and have no overtone at G or C. The bridge rattles at 220 Hz.
  return {
    loudness: Math.hypot(...samples) / Math.sqrt(samples.length),
    g: strength(392), c: strength(523.25), overtone: strength(13 * 220),
  };
};
"""


def silence(sound):
    return sound["loudness"] < 0.001


def music(sound):
    return sound["loudness"] > 0.03


# The overtone's strength is about 0.004 in a buzz, and under 0.001 without one.
def buzz(sound):
    return music(sound) and sound["overtone"] > 0.002


def open_string(sound):
    return music(sound) and not buzz(sound) and sound["g"] > 10 * sound["c"]


def note_c(sound):
    return music(sound) and not buzz(sound) and sound["c"] > 10 * sound["g"]


def expect_sound(tab, kind):
    wait_for(kind.__name__, lambda: tab.run("listen()"), lambda sound: sound and kind(sound))


def expect_notice(tab, text):
    shown = "document.querySelector('.pad .notice')?.textContent"
    wait_for(f"the notice {text}", lambda: tab.run(shown), lambda found: found == text)


@contextlib.contextmanager
def page(tab, setup):
    script = tab.call("Page.addScriptToEvaluateOnNewDocument", source=setup)
    tab.load(1280, 800, pattern="Four")
    yield
    tab.call("Page.removeScriptToEvaluateOnNewDocument", **script)


def crank(tab, start, end, turns_a_minute):
    """The wheel keeps this speed until the next move, since the mouse's clock is ahead."""
    for degrees in range(start, end + 1, turns_a_minute // 10)[1:]:
        tab.mouse("mouseMoved", *on_ring(degrees))


def each_control_is_heard(tab):
    with page(tab, EAR):
        tab.mouse("mousePressed", *on_ring(0))
        expect_sound(tab, silence)
        crank(tab, 0, 40, turns_a_minute=40)
        expect_sound(tab, open_string)
        tab.key("keyDown", "D")
        expect_sound(tab, note_c)
        tab.key("keyUp", "D")
        expect_sound(tab, open_string)
        crank(tab, 40, 160, turns_a_minute=120)
        expect_sound(tab, buzz)
        crank(tab, 160, 200, turns_a_minute=40)
        expect_sound(tab, open_string)
        tab.run(slide("volume", 0))
        expect_sound(tab, silence)
        tab.run(slide("volume", 70))
        expect_sound(tab, open_string)
        tab.mouse("mouseReleased", *on_ring(200))
        expect_sound(tab, silence)


def a_key_or_a_tap_brings_back_suspended_sound(tab):
    def suspend():
        tab.run("void ears[0].context.suspend()")
        expect_notice(tab, "Tap once to turn on the sound.")

    with page(tab, EAR):
        tab.click("button.demo")
        expect_sound(tab, music)
        suspend()
        tab.key("keyDown", "D")
        expect_sound(tab, music)
        tab.key("keyUp", "D")

        # A browser allows a finger to start sound only as it lifts.
        box = tab.box(".remark")
        tab.call("Input.dispatchTouchEvent", type="touchStart",
                 touchPoints=[{"x": box["x"] + 5, "y": box["y"] + 5}])
        expect_notice(tab, None)
        suspend()
        tab.call("Input.dispatchTouchEvent", type="touchEnd", touchPoints=[])
        expect_sound(tab, music)
        expect_notice(tab, None)


def a_browser_with_no_sound_says_so(tab):
    no_web_audio = "delete window.AudioContext"
    no_audio_thread = "Worklet.prototype.addModule = () => Promise.reject(new DOMException())"
    for fault in [no_web_audio, no_audio_thread]:
        with page(tab, fault):
            tab.click("#pad")
            expect_notice(tab, "The sound couldn't start in this browser.")


def main():
    with open_site() as tab:
        tab.call("Page.enable")
        each_control_is_heard(tab)
        a_key_or_a_tap_brings_back_suspended_sound(tab)
        a_browser_with_no_sound_says_so(tab)


main()
