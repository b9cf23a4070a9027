#!/usr/bin/env python3
"""Checks the color and thickness of the chart's lines, on the built site in Chromium.

A page test can read a line's class, but not what the style sheets make of it.
"""
import contextlib
import functools
import http.server
import json
import os
import subprocess
import tempfile
import threading
import time

# What the legend calls each class of line. Closing stock is drawn like an issued unit.
LEGEND_NAMES = {
    "issued": "Issued",
    "in_stock": "Issued",
    "avoidable": "Avoidable waste",
    "oversupply": "Oversupply",
    "saved": "Saved or swapped",
}
THICK_FATES = {"avoidable", "oversupply", "saved"}

READ_LEGEND = """Object.fromEntries([...document.querySelectorAll(".legend li")].map(item =>
    [item.textContent, getComputedStyle(item.querySelector(".key")).backgroundColor]))"""

# The page numbers its units from one.
READ_LINES = """[...document.querySelectorAll(".lifelines .unit")].map(unit => {
    const style = getComputedStyle(unit.querySelector(".life"))
    return {
        number: Number(unit.dataset.unit) + 1,
        classes: [...unit.classList],
        color: style.stroke,
        width: parseFloat(style.strokeWidth),
    }
})"""


class Tab:
    """A tab that's driven over Chromium's debugging pipe."""

    def __init__(self, chromium):
        self.chromium, self.last_id, self.session = chromium, 0, {}
        target = self.call("Target.createTarget", url="about:blank")
        self.session = self.call("Target.attachToTarget", **target, flatten=True)

    def call(self, method, **params):
        self.last_id += 1
        request = {"id": self.last_id, "method": method, "params": params, **self.session}
        self.chromium.stdin.write(json.dumps(request).encode() + b"\0")
        self.chromium.stdin.flush()
        while (reply := self.receive()).get("id") != self.last_id:
            pass
        assert "error" not in reply, reply
        return reply["result"]

    def receive(self):
        message = bytearray()
        while (byte := self.chromium.stdout.read(1)) != b"\0":
            assert byte, "Chromium has stopped"
            message += byte
        return json.loads(message)

    def evaluate(self, script):
        reply = self.call("Runtime.evaluate", expression=script, returnByValue=True)
        assert "exceptionDetails" not in reply, reply
        return reply["result"].get("value")

    def wait_for(self, selector):
        deadline = time.monotonic() + 60
        while not self.evaluate(f"!!document.querySelector({json.dumps(selector)})"):
            assert time.monotonic() < deadline, f"nothing matches {selector}"
            time.sleep(0.05)

    def click(self, selector, then):
        self.wait_for(selector)
        self.evaluate(f"document.querySelector({json.dumps(selector)}).click()")
        self.wait_for(then)


class QuietHandler(http.server.SimpleHTTPRequestHandler):
    def log_message(self, *_):
        pass


@contextlib.contextmanager
def first_visit():
    handler = functools.partial(QuietHandler, directory=os.environ["SITE"])
    server = http.server.ThreadingHTTPServer(("127.0.0.1", 0), handler)
    threading.Thread(target=server.serve_forever, daemon=True).start()
    with tempfile.TemporaryDirectory(ignore_cleanup_errors=True) as profile:
        program = os.environ.get("CHROME_PATH") or os.environ.get("CHROME") or "chromium"
        command = [program, "--headless", "--remote-debugging-pipe", f"--user-data-dir={profile}"]
        command += ["--window-size=1400,900", "--disable-background-networking"]
        if os.environ.get("STET_NO_BROWSER_SANDBOX"):
            command.append("--no-sandbox")

        # Chromium wants its pipe on descriptors 3 and 4.
        shell = ["sh", "-c", 'exec "$@" 3<&0 4>&1 >/dev/null 2>&1', "sh"]
        pipe = subprocess.PIPE
        with subprocess.Popen(shell + command, stdin=pipe, stdout=pipe) as chromium:
            try:
                tab = Tab(chromium)
                tab.call("Page.navigate", url=f"http://127.0.0.1:{server.server_port}/")
                yield tab
            finally:
                chromium.terminate()


def check_november(tab):
    legend = tab.evaluate(READ_LEGEND)
    lines = {line["number"]: line for line in tab.evaluate(READ_LINES)}
    avoidable, oversupply, issued = lines[1064], lines[1060], lines[1089]
    assert avoidable["color"] == legend["Avoidable waste"], (avoidable, legend)
    assert oversupply["color"] == legend["Oversupply"], (oversupply, legend)
    assert avoidable["color"] != oversupply["color"], (avoidable, oversupply)
    widths = avoidable["width"], oversupply["width"], issued["width"]
    assert widths[0] == widths[1] > widths[2], widths


def check_every_line(tab, fates_shown):
    """Each line has its fate's color, which no other has, and just the expired ones are thick."""
    for scheme in ["light", "dark"]:
        feature = {"name": "prefers-color-scheme", "value": scheme}
        tab.call("Emulation.setEmulatedMedia", features=[feature])
        legend = tab.evaluate(READ_LEGEND)
        fates, thick, thin = set(), set(), set()
        for line in tab.evaluate(READ_LINES):
            [fate] = LEGEND_NAMES.keys() & line["classes"]
            assert line["color"] == legend[LEGEND_NAMES[fate]], (scheme, line, legend)
            fates.add(fate)
            (thick if fate in THICK_FATES else thin).add(line["width"])

        assert fates == fates_shown, fates
        names = {LEGEND_NAMES[fate] for fate in fates}
        assert len({legend[name] for name in names}) == len(names), (scheme, legend)
        assert len(thick) == 1 and min(thick) > max(thin) and min(thin) > 0, (thick, thin)


def main():
    with first_visit() as tab:
        tab.click("[aria-label='Clear the selection']", then=".marks:not(.dimmed)")
        check_november(tab)
        check_every_line(tab, {"issued", "avoidable", "oversupply"})
        tab.click(".rescue-all", then=".unit.saved")
        check_every_line(tab, {"issued", "saved", "oversupply"})

        # A long period has styles of its own.
        tab.click(".year > button", then=".crowded")
        check_every_line(tab, set(LEGEND_NAMES))


if __name__ == "__main__":
    main()
