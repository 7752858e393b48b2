"""Listens to the built page's clicks, and plays to them, for the scripts about the beat."""
import json, math, time

from built_site import flick_after, on_ring, slide

# This runs before the page's own code. It notes each sound that breaks a silence, with its peak and
# the page's time at which the browser says that it's heard.
EAR = """
window.clicks = [];
const RECORDER = `registerProcessor("ear", class extends AudioWorkletProcessor {
  quiet = 1e9;
  process([[samples = []]]) {
    samples.forEach((sample, i) => {
      const size = Math.abs(sample), seconds = (currentFrame + i) / sampleRate;
      if (size > 0.02 && this.quiet > 0.05 * sampleRate) this.click = {seconds, peak: 0};
      this.quiet = size > 0.02 ? 0 : this.quiet + 1;
      if (!this.click) return;
      this.click.peak = Math.max(this.click.peak, size);
      if (seconds < this.click.seconds + 0.01) return;
      this.port.postMessage(this.click);
      this.click = null;
    });
    return true;
  }
})`;
window.AudioContext = class extends AudioContext {
  constructor(options) {
    super(options);
    const output = this.destination, input = new GainNode(this);
    Object.defineProperty(this, "destination", {value: input});
    const addModule = url => Worklet.prototype.addModule.call(this.audioWorklet, url);
    const ready = addModule(URL.createObjectURL(new Blob([RECORDER], {type: "text/javascript"})))
      .then(() => {
        const ear = new AudioWorkletNode(this, "ear");
        input.connect(ear).connect(output);
        ear.port.onmessage = ({data: {seconds, peak}}) => {
          const {contextTime, performanceTime} = this.getOutputTimestamp();
          clicks.push({heard: performanceTime + 1000 * (seconds - contextTime), peak});
        };
      });
    this.audioWorklet.addModule = url => ready.then(() => addModule(url));
  }
};
"""

STALL = "for (const end = performance.now() + 300; performance.now() < end;);"


def late_output(ms):
    """Has the browser report an output that's this late, with a clock that runs 0.3% slow."""
    return """
    AudioContext.prototype.getOutputTimestamp = function () {
      if (this.currentTime == 0) return {contextTime: 0, performanceTime: 0};
      this.origin ??= performance.now() - 1000 * this.currentTime + %d;
      return {contextTime: this.currentTime, performanceTime: this.origin + 1003 * this.currentTime};
    };
    """ % ms


def listen(tab, setup=""):
    tab.call("Page.enable")
    tab.call("Page.setBypassCSP", enabled=True)
    tab.call("Page.addScriptToEvaluateOnNewDocument", source=setup + EAR)


def at_time(tab, ms, code):
    """Has the page run this code at a time on its own clock."""
    tab.run(f"setTimeout(() => {{ {code} }}, {ms} - performance.now())")


def press(letter):
    key = json.dumps({"key": letter.lower(), "code": f"Key{letter}", "bubbles": True})
    return f"""for (const kind of ["keydown", "keyup"])
    document.activeElement.dispatchEvent(new KeyboardEvent(kind, {key}));"""


def next_clicks(tab, count):
    while len(clicks := tab.run("clicks")) < count:
        time.sleep(0.1)
    return clicks[:count]


def start_beat(tab, tempo):
    """Starts "Keep time" afresh, and returns the time at which its first click is heard."""
    if tab.on(".keep-time input", "checked"):
        tab.on(".keep-time input", "click()")

        # The ear only notes a click that breaks a silence, so the drone has to die away.
        time.sleep(2)
    tab.run(slide("tempo", tempo))
    tab.run("clicks.length = 0")
    tab.on(".keep-time input", "scrollIntoView()")
    tab.click(".keep-time input")
    [first] = next_clicks(tab, 1)
    assert first["peak"] > 0.4, "the first click is weak"
    return first["heard"]


def expect_turns_at(tab, tempos, strokes=4):
    """The clicks make a turn at each of these tempos, and go on to the next strong click."""
    clicks = next_clicks(tab, strokes * len(tempos) + 1)
    due = clicks[0]["heard"]
    for number, click in enumerate(clicks):
        due += 60_000 / strokes / tempos[(number - 1) // strokes] if number > 0 else 0
        assert abs(click["heard"] - due) <= 5, f"click {number} is {click['heard'] - due} ms out"
        assert (click["peak"] > 0.4) == (number % strokes == 0), f"click {number} is {click}"


def play(tab, strong_click, times, strokes=4, sign=1, in_real_time=False):
    """Leads in, and passes the usual threshold this long after a strong click, in ordinary flicks.

    The mouse's clock is two minutes ahead, which is a whole number of turns at any tempo. That
    won't do if the tempo changes, so in real time each report is sent only 0.2 seconds early.
    """
    spacing = 360 / strokes
    paces = [(spacing - 50) / (after - before) for before, after in zip(times, times[1:])]
    paces.append(paces[-1])
    starts = [at - math.acos(1 - (0.48 - pace) * 130 / 50) / math.tau * 130
              for at, pace in zip(times, paces)]

    def angle_at(ms):
        if ms < starts[0]:
            return (ms - starts[0]) / 10
        flick = max(i for i, start in enumerate(starts) if start <= ms)
        since = ms - starts[flick]
        return flick * spacing + paces[flick] * since + flick_after(since)

    def point_at(ms):
        return on_ring(sign * angle_at(ms))

    tab.on(".crank-side", "scrollIntoView()")
    tab.pad = tab.box("#pad")
    ms = starts[0] - 1500
    ahead = 0 if in_real_time else 120_000
    tab.clock = (tab.run("performance.timeOrigin") + strong_click + ahead + ms) / 1000
    tab.mouse("mousePressed", *point_at(ms), seconds=0)
    while angle_at(ms - 150) < len(times) * spacing - 45:
        ms += 1000 / 60
        if in_real_time:
            time.sleep(max(tab.clock - 0.2 - time.time(), 0))
        tab.mouse("mouseMoved", *point_at(ms))
    tab.mouse("mouseReleased", *point_at(ms))
