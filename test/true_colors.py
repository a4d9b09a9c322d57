#!/usr/bin/env python3
"""Checks that a browser which recolors pages leaves the paint alone.

A page test can't force a browser's colors or read its pixels, so this drives Chromium itself.
"""
import base64
import functools
import http.server
import json
import math
import os
import shutil
import signal
import subprocess
import sys
import tempfile
import threading
import time
import zlib


def media(scheme, forced="none"):
    features = {"prefers-color-scheme": scheme, "forced-colors": forced, "prefers-reduced-motion": "reduce"}
    return [{"name": name, "value": value} for name, value in features.items()]


# Each mode has its media features, and whether the browser forces dark.
MODES = {
    "ordinary": (media("light"), False),
    "forced dark on a light device": (media("light"), True),
    "forced dark on a dark device": (media("dark"), True),
    "dark high contrast": (media("dark", "active"), False),
    "light high contrast": (media("light", "active"), False),
}

# A gradient is dithered, so its pixels may differ by this much when it has moved.
DITHER = 2


class Browser:
    """One tab of Chromium, driven by the DevTools protocol over a pipe."""

    def __init__(self, program, profile):
        (commands, self.sending), (receiving, replies) = os.pipe(), os.pipe()
        self.process = subprocess.Popen(
            ["bash", "-c", f'exec "$@" 3<&{commands} 4>&{replies}', "bash", program, "--headless",
             "--no-sandbox", "--remote-debugging-pipe", "--hide-scrollbars", "--force-color-profile=srgb",
             "--disable-background-networking", f"--user-data-dir={profile}"],
            pass_fds=(commands, replies), stdout=subprocess.DEVNULL, stderr=subprocess.DEVNULL)
        os.close(commands)
        os.close(replies)
        self.receiving, self.unread, self.sent, self.session = receiving, b"", 0, {}
        target = self.send("Target.createTarget", url="about:blank")
        self.session = self.send("Target.attachToTarget", flatten=True, **target)

    def send(self, method, **params):
        self.sent += 1
        command = {"id": self.sent, "method": method, "params": params, **self.session}
        os.write(self.sending, json.dumps(command).encode() + b"\0")
        while True:
            while b"\0" not in self.unread:
                self.unread += os.read(self.receiving, 1 << 20) or sys.exit("Chromium has gone")
            text, self.unread = self.unread.split(b"\0", 1)
            reply = json.loads(text)
            if reply.get("id") == self.sent:
                return reply["result"] if "result" in reply else sys.exit(f"{method}: {reply}")

    def close(self):
        os.close(self.sending)
        self.process.wait()

    def run(self, function, *arguments):
        """Calls a JavaScript function, and waits until the page has drawn what it did."""
        reply = self.send("Runtime.evaluate", awaitPromise=True, returnByValue=True, expression=f"""
            (async () => {{
              const answer = ({function})(...{json.dumps(arguments)});
              for (const _ of [1, 2]) await new Promise(requestAnimationFrame);
              for (const animation of document.getAnimations()) animation.finish();
              return answer;
            }})()""")
        if "exceptionDetails" in reply:
            sys.exit(f"{arguments}: {reply['result']}")
        return reply["result"].get("value")

    def open(self, address):
        self.resize(1280, 900)
        self.send("Page.navigate", url=address)
        while not self.run("() => !!document.querySelector('.bench')"):
            time.sleep(0.1)

    def resize(self, width, height):
        self.send("Emulation.setDeviceMetricsOverride",
                  width=width, height=height, deviceScaleFactor=1, mobile=False)

    def show_whole_page(self):
        self.resize(*self.run("() => [innerWidth, document.body.scrollHeight + 100]"))

    def click(self, *labels):
        for label in labels:
            self.run("""label => [...document.querySelectorAll('button')]
                .find(it => (it.ariaLabel ?? it.textContent.trim()).startsWith(label)).click()""", label)

    def picture(self, mode):
        """Returns a function that gives the color of each pixel in that mode."""
        features, is_forced_dark = MODES[mode]
        self.send("Emulation.setAutoDarkModeOverride", enabled=is_forced_dark)
        self.send("Emulation.setEmulatedMedia", features=features)
        self.run("() => {}")
        shot = self.send("Page.captureScreenshot", optimizeForSpeed=True)
        return pixels_of(base64.b64decode(shot["data"]))


def pixels_of(png):
    number = lambda at: int.from_bytes(png[at:at + 4], "big")
    width, depth, at, packed = number(16), {2: 3, 6: 4}[png[25]], 8, b""
    while at < len(png):
        if png[at + 4:at + 8] == b"IDAT":
            packed += png[at + 8:at + 8 + number(at)]
        at += number(at) + 12

    data, stride, rows = zlib.decompress(packed), width * depth + 1, [bytes(width * depth)]
    for start in range(0, len(data), stride):
        # A picture that's optimized for speed gives each row as its difference from the one above.
        assert data[start] == 2, "this PNG has a filter that isn't handled"
        rows.append(bytes((a + b) & 255 for a, b in zip(data[start + 1:start + stride], rows[-1])))
    return lambda x, y: tuple(rows[y + 1][x * depth:x * depth + 3])


# For each element that shows, some points well inside it. They miss the mark in a scale's middle.
SPOTS = """selector => [...document.querySelectorAll(selector)].map(element => {
  const box = element.getBoundingClientRect(), points = {};
  const shares = [0.02, 0.15, 0.3, 0.45, 0.55, 0.7, 0.85, 0.98], near = [-2, 0, 2];
  for (const across of shares) for (const down of shares) {
    const [x, y] = [box.x + box.width * across, box.y + box.height * down].map(Math.floor);
    if (near.every(dx => near.every(dy => document.elementFromPoint(x + dx, y + dy) == element)))
      points[[across, down]] = [x, y];
  }
  return {name: element.cloneNode().outerHTML.slice(0, 120), points};
}).filter(spot => Object.keys(spot.points).length)"""


# The box round each line of text that shows.
LINES = """() => [...document.querySelectorAll('body *')].flatMap(element => [...element.childNodes]
  .filter(node => node.nodeType == Node.TEXT_NODE && /\\w\\w|\\d/.test(node.data))
  .flatMap(node => {
    const range = document.createRange();
    range.selectNode(node);
    return [...range.getClientRects()].filter(box =>
      document.elementFromPoint(box.x + box.width / 2, box.y + box.height / 2) == element
    ).map(box => ({text: node.data, box: [box.left, box.top, box.right, box.bottom].map(Math.round)}));
  }))"""

# The page works out the color of all paint as it runs, so that's never in a style sheet.
ALL_PAINT = '[fill^="#"], [stroke^="#"], [style*=rgb]'


@functools.cache
def luminance(color):
    light = [part / 3294.6 if part <= 10 else ((part / 255 + 0.055) / 1.055) ** 2.4 for part in color]
    return 0.2126 * light[0] + 0.7152 * light[1] + 0.0722 * light[2]


def contrast(picture, box):
    left, top, right, bottom = box
    seen = [luminance(picture(x, y)) for x in range(left, right) for y in range(top + 2, bottom - 2)]
    return (max(seen) + 0.05) / (min(seen) + 0.05)


def faults_on_screen(browser, counts):
    """Lists the paint that's recolored and the text that's faint. `counts` says what has to show."""
    browser.show_whole_page()
    ordinary = browser.picture("ordinary")
    for selector, count in counts.items():
        found = browser.run(SPOTS, f":is({selector}):is({ALL_PAINT})")
        assert len(found) == count, f"{len(found)} of {selector} show, and not {count}"

    # Text needs WCAG's contrast, unless it's faded on the ordinary page, as a disabled button's is.
    faded = {line["text"] for line in browser.run(LINES) if contrast(ordinary, line["box"]) < 4.5}
    spots, faults = browser.run(SPOTS, ALL_PAINT), []
    for mode in list(MODES)[1:]:
        seen = browser.picture(mode)

        # High contrast gives buttons borders, which moves things, so each point is found afresh.
        for spot, moved in zip(spots, browser.run(SPOTS, ALL_PAINT), strict=True):
            pairs = [(ordinary(*at), seen(*moved["points"][key]))
                     for key, at in spot["points"].items() if key in moved["points"]]
            assert pairs, f"{mode}: can't find {spot['name']}"
            faults += [f"{mode}: {true} is {drawn} in {spot['name']}"
                       for true, drawn in pairs if math.dist(true, drawn) > DITHER][:1]

        for line in browser.run(LINES):
            ratio = contrast(seen, line["box"])
            if ratio < (1.5 if line["text"] in faded else 4.5):
                faults.append(f"{mode}: {line['text']!r} has a contrast of {ratio:.1f}")
    return faults


def check(browser):
    bench = {".can ellipse": 5, ".slots .filled": 5, ".paint": 1, ".track": 3, ".bench": 1}
    browser.click("Add white", "Add white", "Add red", "Add blue", "Add black", "It matches", "Gray card")
    faults = faults_on_screen(browser, {**bench, ".gray-card": 1, ".today": 1, ".notes rect": 2})
    browser.resize(320, 568)
    faults += faults_on_screen(browser, bench)
    browser.resize(1280, 900)
    for labels, counts in [
        (["Leave the seam"], {".scoops i": 11, ".trail circle": 5}),
        (["Habits"], {".fault rect": 9, ".fault circle": 2}),
        (["Logbook"], {"tbody rect": 2}),
        (["Crew"], {}),
        (["Wall", "Carry on"], {".paint": 0}),
        # The whale's scales run to pale colors, which a browser is likelier to darken.
        (["Add white", "Small bucket", "It matches"], {".track": 3}),
    ]:
        browser.click(*labels)
        faults += faults_on_screen(browser, counts)
    return faults


class Site(http.server.SimpleHTTPRequestHandler):
    def log_message(self, *_):
        pass


def main():
    names = [os.environ.get("CHROME_PATH"), os.environ.get("CHROME"), "chromium", "google-chrome"]
    program = next(filter(None, (shutil.which(name) for name in names if name)), None)
    if not program:
        sys.exit("This needs Chromium, on PATH or at CHROME_PATH.")

    signal.signal(signal.SIGALRM, lambda *_: sys.exit("Chromium took too long"))
    signal.alarm(600)
    server = http.server.ThreadingHTTPServer(
        ("127.0.0.1", 0), functools.partial(Site, directory=os.environ["SITE"]))
    threading.Thread(target=server.serve_forever, daemon=True).start()
    with tempfile.TemporaryDirectory(ignore_cleanup_errors=True) as profile:
        browser = Browser(program, profile)
        try:
            browser.open(f"http://127.0.0.1:{server.server_port}/")
            faults = check(browser)
        finally:
            browser.close()

    if faults:
        sys.exit("\n".join(faults + [f"There are {len(faults)} faults."]))


if __name__ == "__main__":
    main()
