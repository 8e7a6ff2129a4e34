"""Drives the built page in Chromium, for what a page test can't set: the browser's font size, a
contrast theme, and a reset of its graphics."""
import contextlib
import functools
import http.server
import json
import os
import socket
import subprocess
import tempfile
import threading
import time

# Frames still come, but the game's time passes only in passTime, by the quarter of a second that
# the game allows a frame. The frames before and after those let the page catch up.
STOPPED_CLOCK = """{
  const requestFrame = requestAnimationFrame.bind(window)
  let now = 0
  window.requestAnimationFrame = callback => requestFrame(() => callback(now))
  window.passTime = async seconds => {
    for (let frame = -2; frame < 4 * seconds + 2; frame++) {
      await new Promise(requestFrame)
      await new Promise(later => setTimeout(later))
      if (0 <= frame && frame < 4 * seconds) now += 250
    }
  }
}"""

# A part is in view if its words fit inside it, and a finger would hit it all along its edges.
OUT_OF_VIEW = """parts => parts.filter(selector => {
  const part = document.querySelector(selector)
  const box = part.getBoundingClientRect(), contents = new Range()
  contents.selectNodeContents(part)
  const words = contents.getBoundingClientRect()
  const fits = words.left > box.left - 1 && words.right < box.right + 1
    && words.top > box.top - 1 && words.bottom < box.bottom + 1
  const points = [0.25, 0.5, 0.75].flatMap(share => {
    const x = box.left + share * box.width, y = box.top + share * box.height
    return [[x, box.top + 1], [x, box.bottom - 1], [box.left + 1, y], [box.right - 1, y]]
  })
  return !fits || points.some(([x, y]) => !part.contains(document.elementFromPoint(x, y)))
})"""


class Tab:
    def __init__(self, send):
        self.send = send

    def run(self, function, *arguments):
        """Calls a JavaScript function in the page."""
        call = f"({function})(...{json.dumps(arguments)})"
        reply = self.send("Runtime.evaluate", expression=call, awaitPromise=True, returnByValue=True)
        assert "exceptionDetails" not in reply, reply["exceptionDetails"]
        return reply["result"].get("value")

    def wait(self, seconds):
        self.run("seconds => passTime(seconds)", seconds)

    def skip(self, seconds):
        """This is a quicker wait, in which only the last second of the orchard is drawn."""
        show = 'display => document.querySelector("#scene").style.display = display'
        self.run(show, "none")
        self.wait(seconds - 1)
        self.run(show, "")
        self.wait(1)

    def text(self, selector):
        return self.run("selector => document.querySelector(selector)?.textContent", selector)

    def click(self, label):
        self.run("""label => [...document.querySelectorAll("button")]
          .find(button => (button.ariaLabel ?? button.textContent).startsWith(label)).click()""", label)
        self.wait(0)

    def set_device(self, width, height, touch=False, font_size=16):
        self.send("Emulation.setDeviceMetricsOverride",
                  width=width, height=height, deviceScaleFactor=1, mobile=False)
        self.send("Emulation.setTouchEmulationEnabled", enabled=touch)
        self.send("Page.setFontSizes", fontSizes={"standard": font_size})
        self.device = f"{width}×{height} at {font_size} px, {'with' if touch else 'without'} touch"
        root_size = "() => getComputedStyle(document.documentElement).fontSize"
        wait_until(lambda: self.run(root_size) == f"{font_size}px")

    def picture(self, selector):
        """What's seen where an element is, as a PNG in base64, once any fading in is over."""
        self.wait(0)
        self.run("() => document.getAnimations().forEach(animation => animation.finish())")
        box = self.run("it => document.querySelector(it).getBoundingClientRect().toJSON()", selector)
        return self.send("Page.captureScreenshot", clip={**box, "scale": 1})["data"]

    def expect_in_view(self, selectors):
        hidden = self.run(OUT_OF_VIEW, selectors)
        assert not hidden, f"{hidden} not in view in {self.device}"


class Browser:
    def __init__(self, pipe, address):
        self.pipe, self.address = pipe, address
        self.count, self.unread = 0, b""

    def send(self, method, session=None, **params):
        """Sends one command of the DevTools protocol, and returns its result."""
        self.count += 1
        command = {"id": self.count, "method": method, "params": params}
        if session:
            command["sessionId"] = session
        self.pipe.sendall(json.dumps(command).encode() + b"\0")
        while True:
            while b"\0" not in self.unread:
                more = self.pipe.recv(1 << 20)
                assert more, "Chromium has gone"
                self.unread += more
            text, self.unread = self.unread.split(b"\0", 1)
            message = json.loads(text)
            if message.get("id") == self.count:
                assert "error" not in message, (method, message["error"])
                return message["result"]

    @contextlib.contextmanager
    def first_visit(self, width, height, script="", **device):
        context = self.send("Target.createBrowserContext")
        target = self.send("Target.createTarget", url="about:blank", **context)
        session = self.send("Target.attachToTarget", flatten=True, **target)["sessionId"]
        tab = Tab(functools.partial(self.send, session=session))
        tab.send("Page.enable")
        tab.send("Emulation.setFocusEmulationEnabled", enabled=True)
        tab.send("Page.addScriptToEvaluateOnNewDocument", source=STOPPED_CLOCK + script)
        tab.set_device(width, height, **device)
        tab.send("Page.navigate", url=self.address)
        wait_until(lambda: tab.run('() => document.querySelector("#scene")?.hasAttribute("width")'))
        yield tab
        self.send("Target.disposeBrowserContext", **context)


def wait_until(is_ready):
    deadline = time.monotonic() + 60
    while not is_ready():
        assert time.monotonic() < deadline, "the browser took over a minute"
        time.sleep(0.05)


class QuietFiles(http.server.SimpleHTTPRequestHandler):
    def log_message(self, *_):
        pass


@contextlib.contextmanager
def start(*flags):
    files = functools.partial(QuietFiles, directory=os.environ["SITE"])
    server = http.server.ThreadingHTTPServer(("127.0.0.1", 0), files)
    threading.Thread(target=server.serve_forever, daemon=True).start()
    if os.environ.get("STET_NO_BROWSER_SANDBOX"):
        flags += ("--no-sandbox",)

    # Chromium reads commands from descriptor 3, answers on 4, and ends when they're closed.
    ours, its = socket.socketpair()
    with tempfile.TemporaryDirectory(ignore_cleanup_errors=True) as profile:
        command = [os.environ.get("CHROME_PATH", "chromium"), "--headless", "--mute-audio",
                   "--remote-debugging-pipe", f"--user-data-dir={profile}", *flags]
        process = subprocess.Popen(["sh", "-c", 'exec "$@" 3<&0 4<&0', "sh", *command],
                                   stdin=its, stdout=subprocess.DEVNULL, stderr=subprocess.DEVNULL)
        its.close()
        with process, ours:
            ours.settimeout(300)
            yield Browser(ours, f"http://127.0.0.1:{server.server_port}/")
