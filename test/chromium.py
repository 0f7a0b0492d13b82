"""Opens the built site in Chromium, and takes pictures of it. The scripts beside it use it.

A page test can read attributes, but only pixels show what the styles have made of them.
"""
import base64
import contextlib
import functools
import http.server
import json
import os
import shutil
import signal
import subprocess
import tempfile
import threading
import time

CAREER_KEY = "where-the-load-balances"
LEDGER_KEY = "where-the-load-balances-ledger"


class Picture:
    """Part of the page. Every place and size here is in the page's own pixels, whatever the zoom."""

    def __init__(self, box, width, rgba):
        self.box, self.width, self.height = box, width, len(rgba) // 4 // width
        self.zoom = width / box["width"]
        self.rgba, self.alpha = rgba, rgba[3::4]

    def columns(self):
        return [sum(self.alpha[x :: self.width]) for x in range(self.width)]

    def rows(self):
        return [sum(self.alpha[y * self.width : (y + 1) * self.width]) for y in range(self.height)]

    def area(self):
        return sum(self.alpha) / 255 / self.zoom**2

    def on_page(self, column, row):
        """A place is a complex number, x + yj."""
        return complex(self.box["x"], self.box["y"]) + complex(column + 0.5, row + 0.5) / self.zoom

    def place(self, pixel):
        return self.on_page(pixel % self.width, pixel // self.width)

    def middle(self):
        return self.on_page(mean_position(self.columns()), mean_position(self.rows()))

    def solid_pixels(self):
        return [i for i, alpha in enumerate(self.alpha) if alpha == 255]

    def color(self, pixels):
        """The mean red, green and blue of these pixels."""
        assert pixels, "nothing solid is painted"
        return [sum(self.rgba[4 * i + part] for i in pixels) / len(pixels) for part in range(3)]


def mean_position(amounts):
    assert any(amounts), "nothing is painted"
    return sum(at * amount for at, amount in enumerate(amounts)) / sum(amounts)


DECODE_PNG = """async png => {
  const image = await createImageBitmap(new Blob([Uint8Array.from(atob(png), c => c.charCodeAt(0))]));
  const canvas = new OffscreenCanvas(image.width, image.height).getContext("2d");
  canvas.drawImage(image, 0, 0);
  const reader = new FileReader();
  reader.readAsDataURL(new Blob([canvas.getImageData(0, 0, image.width, image.height).data]));
  await new Promise(done => reader.onload = done);
  return [image.width, reader.result.split(",")[1]];
}"""


class Tab:
    """Speaks Chromium's DevTools protocol over a pair of pipes."""

    def __init__(self, requests, replies):
        self.requests, self.replies = requests, replies
        self.unread, self.last_id, self.session = bytearray(), 0, {}
        target = self.call("Target.createTarget", url="about:blank")
        self.session = self.call("Target.attachToTarget", flatten=True, **target)
        self.call("Emulation.setDefaultBackgroundColorOverride", color=dict(r=0, g=0, b=0, a=0))

    def call(self, method, **params):
        self.last_id += 1
        request = {"id": self.last_id, "method": method, "params": params, **self.session}
        self.requests.write(json.dumps(request).encode() + b"\0")
        self.requests.flush()
        while True:
            while b"\0" not in self.unread:
                more = self.replies.read1(1 << 20)
                assert more, "Chromium has stopped"
                self.unread += more
            message, _, self.unread = self.unread.partition(b"\0")
            reply = json.loads(message)
            if reply.get("id") == self.last_id:
                assert "error" not in reply, reply
                return reply["result"]

    def run(self, function, *args):
        expression = f"({function})(...{json.dumps(args)})"
        reply = self.call("Runtime.evaluate", expression=expression, awaitPromise=True, returnByValue=True)
        assert "exceptionDetails" not in reply, reply
        return reply["result"].get("value")

    def set_screen(self, width, height, scheme, is_phone=False):
        """Motion is reduced, so that a picture is never taken halfway through a swing or a fade."""
        self.call("Emulation.setDeviceMetricsOverride", width=width, height=height, deviceScaleFactor=1, mobile=is_phone)
        self.call("Emulation.setTouchEmulationEnabled", enabled=is_phone, maxTouchPoints=5)
        features = {"prefers-reduced-motion": "reduce", "prefers-color-scheme": scheme}
        self.call("Emulation.setEmulatedMedia", features=[dict(name=k, value=v) for k, v in features.items()])

    def texts(self, selector):
        return self.run("s => [...document.querySelectorAll(s)].map(it => it.textContent)", selector)

    def wait_for(self, selector):
        while not self.texts(selector):
            time.sleep(0.05)

    def store(self, key, text):
        self.run("(key, text) => localStorage.setItem(key, text)", key, text)

    def press(self, selector):
        self.run("s => document.querySelector(s).click()", selector)

    def click_at(self, place):
        for step in ("mousePressed", "mouseReleased"):
            self.call("Input.dispatchMouseEvent", type=step, x=place.real, y=place.imag, button="left", clickCount=1)

    def picture(self, frame, only=None, without=None, pixels=640):
        """The part of the page that `frame` takes up. With `only`, all the rest is left clear."""
        css = f"{without} {{ visibility: hidden !important }}" if without else ""
        if only:
            css += "html, body { visibility: hidden; background: none !important }"
            css += f"pattern, {only} {{ visibility: visible }}"
        self.run("async css => { document.adoptedStyleSheets = [await new CSSStyleSheet().replace(css)] }", css)

        box = self.run("""s => {
          const element = document.querySelector(s);
          element.scrollIntoView({ block: "nearest" });
          const box = element.getBoundingClientRect();
          const [x, y, width, height] = [box.x + scrollX, box.y + scrollY, box.width, box.height].map(Math.round);
          return { x, y, width, height };
        }""", frame)
        shot = self.call("Page.captureScreenshot", clip={**box, "scale": pixels / box["width"]}, optimizeForSpeed=True)
        self.run("() => { document.adoptedStyleSheets = [] }")
        width, rgba = self.run(DECODE_PNG, shot["data"])
        return Picture(box, width, base64.b64decode(rgba))


class QuietHandler(http.server.SimpleHTTPRequestHandler):
    def log_message(self, *_):
        pass


def give_up(*_):
    raise TimeoutError("the page took over five minutes")


@contextlib.contextmanager
def open_site(address):
    signal.signal(signal.SIGALRM, give_up)
    signal.alarm(300)
    handler = functools.partial(QuietHandler, directory=os.environ["SITE"])
    server = http.server.ThreadingHTTPServer(("127.0.0.1", 0), handler)
    threading.Thread(target=server.serve_forever, daemon=True).start()

    names = [os.environ.get("CHROME_PATH"), os.environ.get("CHROME"), "chromium", "chromium-browser", "google-chrome"]
    program = next((name for name in names if name and shutil.which(name)), None)
    assert program, "put Chromium on the PATH, or name it in CHROME_PATH"
    with tempfile.TemporaryDirectory(ignore_cleanup_errors=True) as profile:
        flags = ["--headless", "--remote-debugging-pipe", "--hide-scrollbars", "--disable-gpu"]
        flags += ["--disable-background-networking", "--force-color-profile=srgb", f"--user-data-dir={profile}"]
        if os.geteuid() == 0:
            flags.append("--no-sandbox")  # Chromium won't start as root without this.

        # Chromium reads requests from descriptor 3, and writes replies to 4.
        command = ["sh", "-c", 'exec "$@" 3<&0 4>&1 </dev/null >/dev/null 2>&1', "sh", program, *flags]
        with subprocess.Popen(command, stdin=subprocess.PIPE, stdout=subprocess.PIPE) as browser:
            try:
                tab = Tab(browser.stdin, browser.stdout)
                tab.set_screen(1280, 800, "light")
                tab.call("Page.navigate", url=f"http://127.0.0.1:{server.server_port}{address}")
                tab.wait_for("main")
                yield tab
            finally:
                browser.terminate()
