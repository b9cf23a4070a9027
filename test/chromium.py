"""Opens the built site in Chromium, for the scripts beside this file."""
import contextlib
import functools
import http.server
import json
import os
import subprocess
import tempfile
import threading
import time


class Tab:
    """A tab that's driven over Chromium's debugging pipe."""

    def __init__(self, chromium):
        self.chromium, self.last_id, self.session = chromium, 0, {}
        target = self.call("Target.createTarget", url="about:blank")
        self.session = self.call("Target.attachToTarget", **target, flatten=True)

    def call(self, method, **params):
        self.last_id += 1
        request = {"id": self.last_id, "method": method, "params": params, **self.session}
        self.chromium.stdin.write(json.dumps(request).encode() + b"\0")
        self.chromium.stdin.flush()
        while (reply := self.receive()).get("id") != self.last_id:
            pass
        assert "error" not in reply, reply
        return reply["result"]

    def receive(self):
        message = bytearray()
        while (byte := self.chromium.stdout.read(1)) != b"\0":
            assert byte, "Chromium has stopped"
            message += byte
        return json.loads(message)

    def evaluate(self, script):
        reply = self.call("Runtime.evaluate", expression=script, returnByValue=True)
        assert "exceptionDetails" not in reply, reply
        return reply["result"].get("value")

    def wait_for(self, selector):
        deadline = time.monotonic() + 60
        while not self.evaluate(f"!!document.querySelector({json.dumps(selector)})"):
            assert time.monotonic() < deadline, f"nothing matches {selector}"
            time.sleep(0.05)

    def click(self, selector, then):
        self.wait_for(selector)
        self.evaluate(f"document.querySelector({json.dumps(selector)}).click()")
        self.wait_for(then)


class QuietHandler(http.server.SimpleHTTPRequestHandler):
    def log_message(self, *_):
        pass


@contextlib.contextmanager
def first_visit():
    handler = functools.partial(QuietHandler, directory=os.environ["SITE"])
    server = http.server.ThreadingHTTPServer(("127.0.0.1", 0), handler)
    threading.Thread(target=server.serve_forever, daemon=True).start()
    with tempfile.TemporaryDirectory(ignore_cleanup_errors=True) as profile:
        program = os.environ.get("CHROME_PATH") or os.environ.get("CHROME") or "chromium"
        command = [program, "--headless", "--remote-debugging-pipe", f"--user-data-dir={profile}"]
        command += ["--window-size=1400,900", "--disable-background-networking"]
        if os.environ.get("STET_NO_BROWSER_SANDBOX"):
            command.append("--no-sandbox")

        # Chromium wants its pipe on descriptors 3 and 4.
        shell = ["sh", "-c", 'exec "$@" 3<&0 4>&1 >/dev/null 2>&1', "sh"]
        pipe = subprocess.PIPE
        with subprocess.Popen(shell + command, stdin=pipe, stdout=pipe) as chromium:
            try:
                tab = Tab(chromium)
                tab.call("Page.navigate", url=f"http://127.0.0.1:{server.server_port}/")
                yield tab
            finally:
                chromium.terminate()
