#!/usr/bin/env python3
"""Checks that the dial paints nothing on the scoreboard or the controls around the pad.

A page test can't read what an SVG paints. So this drives the built site in Chromium, and compares
pictures of those parts with the dial shown and with it hidden.
"""
import contextlib, functools, http.server, json, math, os, shutil, signal, subprocess, sys
import tempfile, threading, time

PAD_WIDTH, PAD_HEIGHT = 520, 450
KEPT_CLEAR = [".scoreboard", ".crank-side > header", ".hover-switch"]


class Tab:
    """A tab that's driven through Chromium's debugging pipe."""

    def __init__(self, chromium, url):
        self.chromium, self.url, self.calls, self.session = chromium, url, 0, {}
        target = self.call("Target.createTarget", url="about:blank")
        self.session = self.call("Target.attachToTarget", **target, flatten=True)
        still = {"name": "prefers-reduced-motion", "value": "reduce"}
        self.call("Emulation.setEmulatedMedia", features=[still])

        # The mouse's clock runs ahead of the page's, so a slow machine can't look like a pause.
        self.clock = time.time() + 3600

    def call(self, method, **params):
        self.calls += 1
        request = {"id": self.calls, "method": method, "params": params, **self.session}
        self.chromium.stdin.write(json.dumps(request).encode() + b"\0")
        self.chromium.stdin.flush()
        while True:
            text = bytearray()
            while (byte := self.chromium.stdout.read(1)) != b"\0":
                assert byte, "Chromium quit"
                text += byte
            reply = json.loads(text)
            if reply.get("id") == self.calls:
                assert "error" not in reply, reply
                return reply["result"]

    def run(self, code):
        reply = self.call("Runtime.evaluate", expression=code, returnByValue=True)
        assert "exceptionDetails" not in reply, reply
        return reply["result"].get("value")

    def on(self, selector, code):
        return self.run(f"document.querySelector({selector!r}).{code}")

    def box(self, selector):
        return self.on(selector, "getBoundingClientRect().toJSON()")

    def load(self, width, height):
        self.call("Emulation.setDeviceMetricsOverride",
                  width=width, height=height, deviceScaleFactor=1, mobile=False)
        query = f"?{self.calls}"
        self.call("Page.navigate", url=self.url + query)
        while not self.run(f"location.search == {query!r} && !!document.querySelector('#pad')"):
            time.sleep(0.05)
        self.on(".segmented button:last-child", "click()")  # Four
        self.on(".crank-side", "scrollIntoView()")
        self.pad = self.box("#pad")

    def in_window(self, x, y):
        scale = self.pad["width"] / PAD_WIDTH
        return self.pad["x"] + x * scale, self.pad["y"] + y * scale

    def mouse(self, kind, x, y):
        self.clock += 1 / 60
        x, y = self.in_window(x, y)
        self.call("Input.dispatchMouseEvent",
                  type=kind, x=x, y=y, button="left", clickCount=1, timestamp=self.clock)

    def picture(self, selector):
        box = self.box(selector)
        clip = {"x": box["x"], "y": box["y"] + self.run("scrollY"),
                "width": box["width"], "height": box["height"], "scale": 1}
        return self.call("Page.captureScreenshot", clip=clip)["data"]


@contextlib.contextmanager
def open_site():
    class Files(http.server.SimpleHTTPRequestHandler):
        def log_message(self, *_):
            pass

    files = functools.partial(Files, directory=os.environ["SITE"])
    server = http.server.ThreadingHTTPServer(("127.0.0.1", 0), files)
    threading.Thread(target=server.serve_forever, daemon=True).start()
    names = [os.environ.get("CHROME_PATH", "chromium"), "chromium-browser", "google-chrome"]
    program = next(filter(None, map(shutil.which, names)), None) or sys.exit("This needs Chromium.")
    with tempfile.TemporaryDirectory(ignore_cleanup_errors=True) as profile:
        # Chromium wants the pipe on descriptors 3 and 4, and has no sandbox for root.
        command = ["sh", "-c", 'exec "$@" 3<&0 4>&1 >/dev/null 2>&1', "sh", program, "--headless",
                   "--remote-debugging-pipe", "--disable-background-networking", "--hide-scrollbars",
                   "--disable-partial-raster", f"--user-data-dir={profile}"]
        command += ["--no-sandbox"] if os.getuid() == 0 else []
        with subprocess.Popen(command, stdin=subprocess.PIPE, stdout=subprocess.PIPE) as chromium:
            try:
                yield Tab(chromium, f"http://127.0.0.1:{server.server_port}/")
            finally:
                chromium.terminate()


@contextlib.contextmanager
def circling(tab, x, y, angles):
    """Holds the crank after going round a circle that's 30% of the pad's width across."""
    radius = 0.15 * PAD_WIDTH
    points = [(x + radius * math.sin(a), y - radius * math.cos(a)) for a in map(math.radians, angles)]
    tab.mouse("mousePressed", *points[0])
    for point in points:
        tab.mouse("mouseMoved", *point)
    yield
    tab.mouse("mouseReleased", *points[-1])


def check_dial(tab, x, y):
    """Returns what's wrong with a dial that should be centered at (x, y)."""
    hub = tab.box("#pad .hub")
    center = (hub["x"] + hub["width"] / 2, hub["y"] + hub["height"] / 2)
    faults = ["the hub is elsewhere"] if math.dist(center, tab.in_window(x, y)) > 2 else []

    parts = ["#pad", *KEPT_CLEAR]
    shown = {part: tab.picture(part) for part in parts}

    # Taking the dial away would rearrange the page's layers, and smooth other edges differently.
    tab.on("#pad .dial", "style.cssText = 'fill-opacity: 0; stroke-opacity: 0'")
    painted = [part for part in parts if tab.picture(part) != shown[part]]
    tab.on("#pad .dial", "style.cssText = ''")
    if painted != ["#pad"]:
        faults.append(f"the dial shows in {painted}")
    return [f"{tab.run('innerWidth')} wide, circling ({x:g}, {y:g}): {fault}" for fault in faults]


def quarter_flicks(ms):
    stroke, since = divmod(ms, 500)
    progress = min(since / 130, 1)
    return 0.08 * ms + 50 * (stroke + progress - math.sin(math.tau * progress) / math.tau)


def play_low_on_the_pad(tab):
    x, y = PAD_WIDTH / 2, PAD_HEIGHT * 3 / 4
    with circling(tab, x, y, [quarter_flicks(report * 1000 / 60) for report in range(230)]):
        remark = tab.on(".remark", "textContent")
        assert remark == "That counts: a clean coup de quatre.", remark
        return check_dial(tab, x, y)


def circle_around(tab, x, y):
    # The press has to land on the pad, so it's on the side of the circle that faces the middle.
    start = math.degrees(math.atan2(PAD_WIDTH / 2 - x, y - PAD_HEIGHT / 2))
    with circling(tab, x, y, [start + 30 * step for step in range(24)]):
        return check_dial(tab, x, y)


def main():
    signal.signal(signal.SIGALRM, lambda *_: sys.exit("Chromium stopped answering."))
    signal.alarm(300)
    faults = []
    with open_site() as tab:
        for width in [1280, 1000, 390]:
            tab.load(width, 800)
            faults += play_low_on_the_pad(tab)

            # The hub never leaves the pad, so the dial reaches furthest from these edges.
            for y in [0, PAD_HEIGHT]:
                for x in [0, PAD_WIDTH / 2, PAD_WIDTH]:
                    faults += circle_around(tab, x, y)
    sys.exit("\n".join(faults) or 0)


main()
