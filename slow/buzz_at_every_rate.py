#!/usr/bin/env python3
"""Listens to the built page's buzz at each sample rate that an output may have.

This takes a minute and a half. Run `stet build`, and then
`SITE=site/tmp/site slow/buzz_at_every_rate.py`.
"""
import math, pathlib, sys, time

sys.path.insert(0, str(pathlib.Path(__file__).parent.parent / "test"))
from built_site import on_ring, open_site

# This runs before the page's own code. `listen` gives the latest power of the whole output, and of
# its part from 1 to 5 kHz.
EAR = """
window.AudioContext = class extends AudioContext {
  constructor(options) {
    super({...options, sampleRate: %d});
    const [whole, band] = [0, 1].map(() => new AnalyserNode(this, {fftSize: 16384}));
    const edge = (type, frequency) => new BiquadFilterNode(this, {type, frequency, Q: -3});
    whole.connect(this.destination);
    whole.connect(edge("highpass", 1000)).connect(edge("lowpass", 5000)).connect(band);
    Object.defineProperty(this, "destination", {value: whole});
    window.listen = () => [whole, band].map(ear => {
      const samples = new Float32Array(16384);
      ear.getFloatTimeDomainData(samples);
      return samples.reduce((sum, sample) => sum + sample * sample, 0) / samples.length;
    });
  }
};
"""


def powers_after(tab, angles):
    """The wheel keeps its last speed meanwhile, since the mouse's clock is ahead."""
    for degrees in angles:
        tab.mouse("mouseMoved", *on_ring(degrees))
    time.sleep(2)
    readings = []
    for _ in range(120):
        readings.append(tab.run("listen()"))
        time.sleep(0.05)
    return [sum(powers) / len(powers) for powers in zip(*readings)]


def buzz_at(rate):
    """How many times as loud the buzz makes the sound, and the decibels that it adds to the band."""
    with open_site() as tab:
        tab.call("Page.enable")
        tab.call("Page.addScriptToEvaluateOnNewDocument", source=EAR % rate)
        tab.load(1280, 800, pattern="Four")
        tab.mouse("mousePressed", *on_ring(0))
        plain = powers_after(tab, range(7, 141, 7))
        buzz = powers_after(tab, [*range(150, 341, 10), *range(347, 481, 7)])
    return math.sqrt(buzz[0] / plain[0]), 10 * math.log10(buzz[1] - plain[1])


def main():
    heard = {rate: buzz_at(rate) for rate in [22_050, 44_100, 48_000, 96_000, 192_000]}
    print(heard)
    for louder, added in heard.values():
        assert 1.3 <= louder <= 1.5 and abs(added - heard[48_000][1]) <= 1.5


main()
