#!/usr/bin/env python3
"""Checks that the built page allows for reports that reach it some time after their stamps.

A page test's reports are never late, so this drives the built site in Chromium. It holds the page's
clock and its frames, so that a slow machine can't add a delay or a silence of its own.
"""
from built_site import open_site

# This runs before the page's own code. `circle` goes round the ring for two seconds and stops dead.
# It returns how many buzzes began, and how long after the last report's arrival the last one ended.
HELD_CLOCK = """{
  const waiting = new Map();
  let now = 1000, requests = 0;
  performance.now = () => now;
  window.requestAnimationFrame = run => (waiting.set(++requests, run), requests);
  window.cancelAnimationFrame = request => waiting.delete(request);

  const settle = () => new Promise(done => setTimeout(done));
  const frame = () => {
    const due = [...waiting.values()];
    waiting.clear();
    due.forEach(run => run(now));
  };
  const report = (kind, degrees, delay) => {
    const pad = document.querySelector("#pad"), box = pad.getBoundingClientRect();
    const angle = degrees * Math.PI / 180, scale = box.width / 520;
    const event = new PointerEvent(kind, {
      bubbles: true, pointerId: 1, pointerType: "mouse",
      clientX: box.x + scale * (260 + 110 * Math.sin(angle)),
      clientY: box.y + scale * (225 - 110 * Math.cos(angle)),
    });
    Object.defineProperty(event, "timeStamp", {value: now - delay});
    pad.dispatchEvent(event);
  };

  window.circle = async (speed, delay) => {
    let buzzes = 0, wasBuzzing = false, arrival, ringing;
    for (let i = 0; i <= 150; i++) {
      if (i <= 120) report(i ? "pointermove" : "pointerdown", speed * i / 10, delay), arrival = now;
      for (const [pause, next] of [[4, frame], [1000 / 60 - 4, () => {}]]) {
        await settle();
        const isBuzzing = !!document.querySelector(".buzzing");
        if (isBuzzing && !wasBuzzing) buzzes++;
        if (wasBuzzing && !isBuzzing) ringing = now - arrival;
        wasBuzzing = isBuzzing;
        now += pause;
        next();
      }
    }
    report("pointerup", 0, delay);
    return {buzzes, ringing};
  };
}"""


def circle(tab, speed, delay):
    reply = tab.call("Runtime.evaluate", expression=f"circle({speed}, {delay})",
                     awaitPromise=True, returnByValue=True)
    assert "exceptionDetails" not in reply, reply
    return reply["result"]["value"]


def main():
    with open_site() as tab:
        tab.call("Page.enable")
        tab.call("Page.addScriptToEvaluateOnNewDocument", source=HELD_CLOCK)
        tab.load(1280, 800, pattern="Four")
        prompt = circle(tab, 100, 0)
        assert prompt["buzzes"] == 1 and prompt["ringing"] < 110, prompt
        for delay in [85, 120, 200]:
            late = circle(tab, 100, delay)
            assert late["buzzes"] == 1, f"{delay} ms late: {late}"
            assert abs(late["ringing"] - prompt["ringing"]) <= 20, f"{delay} ms late: {late}"
        assert circle(tab, 60, 200)["buzzes"] == 0


main()
