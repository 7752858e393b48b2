"""Serves the built site, and drives it in Chromium for the scripts beside this file."""
import contextlib, functools, http.server, json, math, os, shutil, signal, subprocess, sys
import tempfile, threading, time

PAD_WIDTH, PAD_HEIGHT = 520, 450


def on_circle(x, y, radius, degrees):
    """The place on the pad that's this far clockwise from the top of a circle round (x, y)."""
    angle = math.radians(degrees)
    return x + radius * math.sin(angle), y - radius * math.cos(angle)


def on_ring(degrees):
    return on_circle(PAD_WIDTH / 2, PAD_HEIGHT / 2, 110, degrees)


def toward_middle(x, y):
    """The bearing of the pad's middle. A press on that side of a circle lands on the pad."""
    return math.degrees(math.atan2(PAD_WIDTH / 2 - x, y - PAD_HEIGHT / 2))


def flick_after(ms):
    """The degrees that an ordinary flick has added by this long after its start."""
    progress = min(ms / 130, 1)
    return 50 * (progress - math.sin(math.tau * progress) / math.tau)


def slide(name, value):
    """Code that moves the "volume" or the "tempo" slider, for the page to run now or later."""
    return f"""{{
      const slider = document.querySelector(".{name} input");
      slider.value = {value};
      slider.dispatchEvent(new Event("input", {{bubbles: true}}));
    }}"""


class Tab:
    """A tab that's driven through Chromium's debugging pipe."""

    def __init__(self, chromium, url):
        self.chromium, self.url, self.calls, self.session = chromium, url, 0, {}
        target = self.call("Target.createTarget", url="about:blank")
        self.session = self.call("Target.attachToTarget", **target, flatten=True)
        still = {"name": "prefers-reduced-motion", "value": "reduce"}
        self.call("Emulation.setEmulatedMedia", features=[still])

        # The mouse's clock runs ahead of the page's, so a slow machine can't look like a pause.
        self.clock = time.time() + 3600

    def call(self, method, **params):
        self.calls += 1
        request = {"id": self.calls, "method": method, "params": params, **self.session}
        self.chromium.stdin.write(json.dumps(request).encode() + b"\0")
        self.chromium.stdin.flush()
        while True:
            text = bytearray()
            while (byte := self.chromium.stdout.read(1)) != b"\0":
                assert byte, "Chromium quit"
                text += byte
            reply = json.loads(text)
            if reply.get("id") == self.calls:
                assert "error" not in reply, reply
                return reply["result"]

    def run(self, code):
        reply = self.call("Runtime.evaluate", expression=code, returnByValue=True)
        assert "exceptionDetails" not in reply, reply
        return reply["result"].get("value")

    def on(self, selector, code):
        return self.run(f"document.querySelector({selector!r}).{code}")

    def box(self, selector):
        return self.on(selector, "getBoundingClientRect().toJSON()")

    def texts(self, selector):
        return self.run(f"[...document.querySelectorAll({selector!r})].map(it => it.textContent)")

    def load(self, width, height, *, pattern):
        """Opens the page afresh, and chooses the pattern without a press that would allow sound."""
        self.call("Emulation.setDeviceMetricsOverride",
                  width=width, height=height, deviceScaleFactor=1, mobile=False)
        query = f"?{self.calls}"
        self.call("Page.navigate", url=self.url + query)
        while not self.run(f"location.search == {query!r} && !!document.querySelector('#pad')"):
            time.sleep(0.05)
        place = self.texts(".segmented button").index(pattern) + 1
        self.on(f".segmented button:nth-child({place})", "click()")
        self.on(".crank-side", "scrollIntoView()")
        self.pad = self.box("#pad")

    def in_window(self, x, y):
        scale = self.pad["width"] / PAD_WIDTH
        return self.pad["x"] + x * scale, self.pad["y"] + y * scale

    def mouse(self, kind, x, y, seconds=1 / 60):
        self.clock += seconds
        x, y = self.in_window(x, y)
        self.call("Input.dispatchMouseEvent",
                  type=kind, x=x, y=y, button="left", clickCount=1, timestamp=self.clock)

    @contextlib.contextmanager
    def circling(self, x, y, radius, angles, seconds_to=lambda angle: 1 / 60):
        """Holds the crank after going through these angles of a circle round (x, y)."""
        points = [on_circle(x, y, radius, angle) for angle in angles]
        self.mouse("mousePressed", *points[0])
        for angle, point in zip(angles, points):
            self.mouse("mouseMoved", *point, seconds=seconds_to(angle))
        yield
        self.mouse("mouseReleased", *points[-1])

    def key(self, kind, letter):
        self.call("Input.dispatchKeyEvent", type=kind, key=letter.lower(), code=f"Key{letter}",
                  windowsVirtualKeyCode=ord(letter))

    def click(self, selector):
        box = self.box(selector)
        for kind in ["mousePressed", "mouseReleased"]:
            self.call("Input.dispatchMouseEvent", type=kind, button="left", clickCount=1,
                      x=box["x"] + box["width"] / 2, y=box["y"] + box["height"] / 2)

    def picture(self, selector):
        box = self.box(selector)
        clip = {"x": box["x"], "y": box["y"] + self.run("scrollY"),
                "width": box["width"], "height": box["height"], "scale": 1}
        return self.call("Page.captureScreenshot", clip=clip)["data"]


def wait_for(what, look, is_right):
    """The page runs in real time, so this waits for three right answers in a row."""
    deadline, in_a_row = time.monotonic() + 20, 0
    while in_a_row < 3:
        found = look()
        in_a_row = in_a_row + 1 if is_right(found) else 0
        assert time.monotonic() < deadline, f"expected {what}, but found {found}"
        time.sleep(0.1)


@contextlib.contextmanager
def open_site():
    class Files(http.server.SimpleHTTPRequestHandler):
        def log_message(self, *_):
            pass

    signal.signal(signal.SIGALRM, lambda *_: sys.exit("Chromium stopped answering."))
    signal.alarm(300)
    files = functools.partial(Files, directory=os.environ["SITE"])
    server = http.server.ThreadingHTTPServer(("127.0.0.1", 0), files)
    threading.Thread(target=server.serve_forever, daemon=True).start()
    names = [os.environ.get("CHROME_PATH", "chromium"), "chromium-browser", "google-chrome"]
    program = next(filter(None, map(shutil.which, names)), None) or sys.exit("This needs Chromium.")
    with tempfile.TemporaryDirectory(ignore_cleanup_errors=True) as profile:
        # Chromium wants the pipe on descriptors 3 and 4, and has no sandbox for root.
        command = ["sh", "-c", 'exec "$@" 3<&0 4>&1 >/dev/null 2>&1', "sh", program, "--headless",
                   "--remote-debugging-pipe", "--disable-background-networking", "--hide-scrollbars",
                   "--disable-partial-raster", f"--user-data-dir={profile}", "--mute-audio",
                   "--autoplay-policy=document-user-activation-required"]
        command += ["--no-sandbox"] if os.getuid() == 0 else []
        with subprocess.Popen(command, stdin=subprocess.PIPE, stdout=subprocess.PIPE) as chromium:
            try:
                yield Tab(chromium, f"http://127.0.0.1:{server.server_port}/")
            finally:
                chromium.terminate()
