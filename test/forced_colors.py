#!/usr/bin/env python3
"""The slate looks the same in a high-contrast theme as it does without one.

Page tests can't force colors, so this drives Chromium itself, over the built site in SITE.
"""
import base64
import functools
import http.server
import json
import os
import shutil
import signal
import subprocess
import sys
import tempfile
import threading
import time


class Chromium:
    """One tab, which is spoken to in the DevTools protocol."""

    def __init__(self, profile):
        program = os.environ.get("CHROME_PATH") or os.environ.get("CHROME") or shutil.which("chromium")

        # Chromium listens on descriptor 3, and answers on 4. If it may repaint just part of a layer,
        # two pictures of the same drawing can differ at a line's edge.
        self.process = subprocess.Popen(
            ["sh", "-c", 'exec "$@" 3<&0 4>&1 </dev/null >/dev/null 2>&1', "sh", program, "--headless",
             "--no-sandbox", "--disable-partial-raster", "--remote-debugging-pipe", f"--user-data-dir={profile}"],
            stdin=subprocess.PIPE, stdout=subprocess.PIPE)
        self.calls, self.unread, self.session = 0, b"", {}
        target = self.call("Target.createTarget", url="about:blank")
        self.session = self.call("Target.attachToTarget", **target, flatten=True)

    def call(self, method, **params):
        self.calls += 1
        request = {"id": self.calls, "method": method, "params": params, **self.session}
        self.process.stdin.write(json.dumps(request).encode() + b"\0")
        self.process.stdin.flush()
        while True:
            while b"\0" not in self.unread:
                self.unread += self.process.stdout.read1() or sys.exit("Chromium has gone")
            message, self.unread = self.unread.split(b"\0", 1)
            reply = json.loads(message)
            if reply.get("id") == self.calls:
                assert "error" not in reply, reply
                return reply["result"]

    def run(self, script):
        reply = self.call("Runtime.evaluate", expression=script, awaitPromise=True, returnByValue=True)
        assert "exceptionDetails" not in reply, reply
        return reply["result"].get("value")

    def close(self):
        self.session = {}
        self.call("Browser.close")
        self.process.wait()


class Site(http.server.SimpleHTTPRequestHandler):
    def log_message(self, *_):
        pass


def serve():
    server = http.server.ThreadingHTTPServer(
        ("127.0.0.1", 0), functools.partial(Site, directory=os.environ["SITE"]))
    threading.Thread(target=server.serve_forever, daemon=True).start()
    return f"http://127.0.0.1:{server.server_port}"


def set_theme(tab, theme):
    """`theme` is "light" or "dark", or None for no forced colors. The chalk is held still."""
    features = {
        "forced-colors": "active" if theme else "none",
        "prefers-color-scheme": theme or "light",
        "prefers-reduced-motion": "reduce",
    }
    tab.call("Emulation.setEmulatedMedia", features=[{"name": n, "value": v} for n, v in features.items()])
    assert tab.run("matchMedia('(forced-colors: active)').matches") == bool(theme)


def open_page(tab, address):
    tab.call("Page.navigate", url=address)
    while not tab.run("document.querySelector('.current') != null && document.readyState == 'complete'"):
        time.sleep(0.1)

    # The page does some scrolling of its own as it starts.
    tab.run("(async () => { for (let i = 0; i < 5; i++) await new Promise(requestAnimationFrame) })()")


def picture_of_slate(tab, passage):
    clip = tab.run("""(async () => {
        const box = selector => document.querySelector(selector).getBoundingClientRect()
        const passage = box('#%s')
        scrollBy(0, passage.y + passage.height / 2 - box('#reading-line').y)
        for (let i = 0; i < 3; i++) await new Promise(requestAnimationFrame)
        const slate = box('.slate')
        return { x: slate.x + scrollX, y: slate.y + scrollY, width: slate.width, height: slate.height, scale: 1 }
    })()""" % passage)
    assert tab.run("document.querySelector('.current').id") == passage
    return base64.b64decode(tab.call("Page.captureScreenshot", clip=clip)["data"])


def faults(tab, address, selector):
    """Compares the slate beside each passage that the selector matches."""
    pictures = {}
    for theme in [None, "light", "dark"]:
        set_theme(tab, theme)
        open_page(tab, address)
        for passage in tab.run(f"[...document.querySelectorAll('{selector}')].map(passage => passage.id)"):
            pictures[passage, theme] = picture_of_slate(tab, passage)

    return [f"{passage} of {address}, in the {theme} theme" for (passage, theme), picture in pictures.items()
            if picture != pictures[passage, None]]


def main():
    signal.alarm(900)
    site = serve()
    with tempfile.TemporaryDirectory(ignore_cleanup_errors=True) as profile:
        tab = Chromium(profile)
        try:
            tab.call("Emulation.setDeviceMetricsOverride", width=1280, height=800, deviceScaleFactor=1, mobile=False)
            found = faults(tab, f"{site}/?seed=1864", "section")

            # A winning coin adds the smear, the rays and the other ending.
            found += faults(tab, f"{site}/?seed=1864&coin=5-otto-copper", "#the-coin, #the-ending")
        finally:
            tab.close()

    if found:
        sys.exit("Forced colors change the slate at:\n" + "\n".join(found))


main()
