"""Opens the built site in Chromium, for the settings that a page test can't give it."""
import contextlib
import functools
import http.server
import json
import os
import shutil
import subprocess
import tempfile
import threading
import time


class QuietHandler(http.server.SimpleHTTPRequestHandler):
    def log_message(self, *_):
        pass


class Tab:
    def __init__(self, process, url):
        self.process, self.url, self.unread, self.last_id, self.session = process, url, b"", 0, {}
        target = self.call("Target.createTarget", url="about:blank")
        self.session = self.call("Target.attachToTarget", flatten=True, **target)

    def call(self, method, **params):
        self.last_id += 1
        request = {"id": self.last_id, "method": method, "params": params, **self.session}
        self.process.stdin.write(json.dumps(request).encode() + b"\0")
        self.process.stdin.flush()
        while True:
            while b"\0" not in self.unread:
                piece = self.process.stdout.read1(1 << 20)
                assert piece, "Chromium has stopped"
                self.unread += piece
            message, self.unread = self.unread.split(b"\0", 1)
            reply = json.loads(message)
            if reply.get("id") == self.last_id:
                assert "error" not in reply, reply
                return reply["result"]

    def run(self, function, *arguments):
        """Calls a JavaScript function in the page, and gives its result."""
        source = f"({function})(...{json.dumps(arguments)})"
        reply = self.call("Runtime.evaluate", expression=source, returnByValue=True, awaitPromise=True)
        assert "exceptionDetails" not in reply, reply
        return reply["result"].get("value")

    def visit(self, path, awaited):
        self.call("Page.navigate", url=self.url + path)
        deadline = time.monotonic() + 60
        while not self.run("selector => !!document.querySelector(selector)", awaited):
            assert time.monotonic() < deadline, f"/{path} never showed {awaited}"
            time.sleep(0.05)

    def open_match(self, saved, media):
        self.call("Emulation.setDeviceMetricsOverride", width=1366, height=768, deviceScaleFactor=1, mobile=False)
        self.call("Emulation.setEmulatedMedia", features=[{"name": k, "value": v} for k, v in media.items()])
        self.visit("icon.svg", "svg:root")
        self.run("saved => localStorage.setItem('match', saved)", saved)
        self.visit("", ".chart")

    def screenshot(self):
        return self.call("Page.captureScreenshot", optimizeForSpeed=True)["data"]


@contextlib.contextmanager
def open_tab():
    names = [os.environ.get("CHROME_PATH"), "chromium", "chromium-browser", "google-chrome"]
    chromium = next(name for name in names if name and shutil.which(name))
    handler = functools.partial(QuietHandler, directory=os.environ["SITE"])
    server = http.server.ThreadingHTTPServer(("127.0.0.1", 0), handler)
    threading.Thread(target=server.serve_forever, daemon=True).start()
    with tempfile.TemporaryDirectory(ignore_cleanup_errors=True) as profile:
        # Chromium takes its commands on descriptor 3, and answers on 4.
        piped = ["sh", "-c", 'exec "$@" 3<&0 4>&1 >/dev/null 2>&1', "sh", chromium]
        flags = ["--headless", "--no-sandbox", "--remote-debugging-pipe", f"--user-data-dir={profile}"]

        # Redrawing only part of a tile smooths its curves differently, so pictures wouldn't compare.
        flags.append("--disable-partial-raster")
        process = subprocess.Popen(piped + flags, stdin=subprocess.PIPE, stdout=subprocess.PIPE)
        try:
            yield Tab(process, f"http://127.0.0.1:{server.server_port}/")
        finally:
            process.terminate()
            process.wait()
