#!/usr/bin/env python3
"""Checks that a browser which recolors pages leaves the paint alone.

A page test can't force a browser's colors or read its pixels, so this drives Chromium itself.
"""
import base64
import functools
import http.server
import json
import os
import shutil
import signal
import subprocess
import sys
import tempfile
import threading
import time
import zlib


def media(scheme, forced="none"):
    features = {"prefers-color-scheme": scheme, "forced-colors": forced, "prefers-reduced-motion": "reduce"}
    return [{"name": name, "value": value} for name, value in features.items()]


# Each mode has its media features, and whether the browser forces dark.
MODES = {
    "ordinary": (media("light"), False),
    "forced dark": (media("light"), True),
    "forced dark on a dark device": (media("dark"), True),
    "dark high contrast": (media("dark", "active"), False),
    "light high contrast": (media("light", "active"), False),
}


class Browser:
    """One tab of Chromium, driven by the DevTools protocol over a pipe."""

    def __init__(self, program, profile):
        (commands, self.sending), (receiving, replies) = os.pipe(), os.pipe()
        self.process = subprocess.Popen(
            ["bash", "-c", f'exec "$@" 3<&{commands} 4>&{replies}', "bash", program, "--headless",
             "--no-sandbox", "--remote-debugging-pipe", "--hide-scrollbars", "--force-color-profile=srgb",
             "--disable-background-networking", f"--user-data-dir={profile}"],
            pass_fds=(commands, replies), stdout=subprocess.DEVNULL, stderr=subprocess.DEVNULL)
        os.close(commands)
        os.close(replies)
        self.receiving, self.unread, self.sent, self.session = receiving, b"", 0, {}
        target = self.send("Target.createTarget", url="about:blank")
        self.session = self.send("Target.attachToTarget", flatten=True, **target)

    def send(self, method, **params):
        self.sent += 1
        command = {"id": self.sent, "method": method, "params": params, **self.session}
        os.write(self.sending, json.dumps(command).encode() + b"\0")
        while True:
            while b"\0" not in self.unread:
                self.unread += os.read(self.receiving, 1 << 20) or sys.exit("Chromium has gone")
            text, self.unread = self.unread.split(b"\0", 1)
            reply = json.loads(text)
            if reply.get("id") == self.sent:
                return reply["result"] if "result" in reply else sys.exit(f"{method}: {reply}")

    def close(self):
        os.close(self.sending)
        self.process.wait()

    def run(self, function, *arguments):
        """Calls a JavaScript function, and waits until the page has drawn what it did."""
        reply = self.send("Runtime.evaluate", awaitPromise=True, returnByValue=True, expression=f"""
            (async () => {{
              const answer = ({function})(...{json.dumps(arguments)});
              for (const _ of [1, 2]) await new Promise(requestAnimationFrame);
              for (const animation of document.getAnimations()) animation.finish();
              return answer;
            }})()""")
        if "exceptionDetails" in reply:
            sys.exit(f"{arguments}: {reply['result']}")
        return reply["result"].get("value")

    def open(self, address):
        self.resize(1280, 900)
        self.send("Page.navigate", url=address)
        while not self.run("() => !!document.querySelector('.bench')"):
            time.sleep(0.1)

    def resize(self, width, height):
        self.send("Emulation.setDeviceMetricsOverride",
                  width=width, height=height, deviceScaleFactor=1, mobile=False)

    def click(self, *labels):
        for label in labels:
            self.run("""label => [...document.querySelectorAll('button')]
                .find(it => (it.ariaLabel ?? it.textContent.trim()).startsWith(label)).click()""", label)

    def picture(self, mode):
        """Returns a function that gives the color of each pixel in that mode."""
        features, is_forced_dark = MODES[mode]
        self.send("Emulation.setAutoDarkModeOverride", enabled=is_forced_dark)
        self.send("Emulation.setEmulatedMedia", features=features)
        self.run("() => {}")
        shot = self.send("Page.captureScreenshot", optimizeForSpeed=True)
        return pixels_of(base64.b64decode(shot["data"]))


def pixels_of(png):
    number = lambda at: int.from_bytes(png[at:at + 4], "big")
    width, depth, at, packed = number(16), {2: 3, 6: 4}[png[25]], 8, b""
    while at < len(png):
        if png[at + 4:at + 8] == b"IDAT":
            packed += png[at + 8:at + 8 + number(at)]
        at += number(at) + 12

    data, stride, rows = zlib.decompress(packed), width * depth + 1, [bytes(width * depth)]
    for start in range(0, len(data), stride):
        # A picture that's optimized for speed gives each row as its difference from the one above.
        assert data[start] == 2, "this PNG has a filter that isn't handled"
        rows.append(bytes((a + b) & 255 for a, b in zip(data[start + 1:start + stride], rows[-1])))
    return lambda x, y: tuple(rows[y + 1][x * depth:x * depth + 3])


# For each element that shows, some points well inside it. They miss the mark in a scale's middle.
SPOTS = """selector => [...document.querySelectorAll(selector)].map(element => {
  const box = element.getBoundingClientRect(), points = [];
  const shares = [0.02, 0.15, 0.3, 0.45, 0.55, 0.7, 0.85, 0.98], near = [-2, 0, 2];
  for (const across of shares) for (const down of shares) {
    const [x, y] = [box.x + box.width * across, box.y + box.height * down].map(Math.floor);
    if (near.every(dx => near.every(dy => document.elementFromPoint(x + dx, y + dy) == element)))
      points.push([x, y]);
  }
  return {name: element.cloneNode().outerHTML.slice(0, 120), points};
}).filter(spot => spot.points.length)"""


def recolored(browser, paints):
    """Lists the paint that differs from the ordinary page's. `paints` has each selector's count."""
    ordinary, spots = browser.picture("ordinary"), []
    for selector, count in paints.items():
        found = browser.run(SPOTS, selector)
        assert len(found) == count, f"{len(found)} of {selector} show, and not {count}"
        spots += found

    faults = []
    for mode in list(MODES)[1:]:
        seen = browser.picture(mode)
        for spot in spots:
            changes = [(ordinary(*at), seen(*at)) for at in spot["points"] if ordinary(*at) != seen(*at)]
            if changes:
                faults.append(f"{mode}: {changes[0][0]} is {changes[0][1]} in {spot['name']}")
    return faults


def check(browser):
    browser.click("Add white", "Add white", "Add red", "Add blue", "Add black", "It matches")
    faults = recolored(browser, {".can ellipse[fill]": 5, ".slots .filled": 5, ".track": 3, ".bench": 1})
    browser.click("Leave the seam")
    return faults + recolored(browser, {".scoops i": 11})


class Site(http.server.SimpleHTTPRequestHandler):
    def log_message(self, *_):
        pass


def main():
    names = [os.environ.get("CHROME_PATH"), os.environ.get("CHROME"), "chromium", "google-chrome"]
    program = next(filter(None, (shutil.which(name) for name in names if name)), None)
    if not program:
        sys.exit("This needs Chromium, on PATH or at CHROME_PATH.")

    signal.signal(signal.SIGALRM, lambda *_: sys.exit("Chromium took too long"))
    signal.alarm(600)
    server = http.server.ThreadingHTTPServer(
        ("127.0.0.1", 0), functools.partial(Site, directory=os.environ["SITE"]))
    threading.Thread(target=server.serve_forever, daemon=True).start()
    with tempfile.TemporaryDirectory(ignore_cleanup_errors=True) as profile:
        browser = Browser(program, profile)
        try:
            browser.open(f"http://127.0.0.1:{server.server_port}/")
            faults = check(browser)
        finally:
            browser.close()

    if faults:
        sys.exit("\n".join(faults + [f"There are {len(faults)} faults."]))


if __name__ == "__main__":
    main()
