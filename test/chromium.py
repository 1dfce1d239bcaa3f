"""Drives the built site in Chromium, for what a page test can't do: large text and a long press."""
import contextlib
import functools
import http.server
import json
import os
import shutil
import subprocess
import sys
import tempfile
import threading
import time


class Tab:
    def __init__(self, process, address, is_phone):
        self.process, self.address, self.is_phone = process, address, is_phone
        self.sent, self.unread, self.session = 0, b"", {}
        target = self.send("Target.createTarget", url="about:blank")
        self.session = self.send("Target.attachToTarget", flatten=True, **target)
        self.send("Page.enable")
        if is_phone:
            self.send("Emulation.setTouchEmulationEnabled", enabled=True)
        still = {"name": "prefers-reduced-motion", "value": "reduce"}
        self.send("Emulation.setEmulatedMedia", features=[still])

    def send(self, method, **params):
        self.sent += 1
        message = {"id": self.sent, "method": method, "params": params, **self.session}
        self.process.stdin.write(json.dumps(message).encode() + b"\0")
        self.process.stdin.flush()
        while True:
            while b"\0" not in self.unread:
                self.unread += self.process.stdout.read1() or sys.exit("Chromium has gone")
            text, self.unread = self.unread.split(b"\0", 1)
            reply = json.loads(text)
            if reply.get("id") == self.sent:
                assert "result" in reply, reply
                return reply["result"]

    def evaluate(self, script):
        reply = self.send("Runtime.evaluate", expression=script, returnByValue=True)
        assert "exceptionDetails" not in reply, reply
        return reply["result"].get("value")

    def wait_until(self, script):
        deadline = time.monotonic() + 60
        while not self.evaluate(script):
            assert time.monotonic() < deadline, f"never true: {script}"
            time.sleep(0.02)

    def set_screen(self, width, height, text_percent=100):
        metrics = {"width": width, "height": height, "deviceScaleFactor": 1}
        self.send("Emulation.setDeviceMetricsOverride", mobile=self.is_phone, **metrics)
        self.send("Page.setFontSizes", fontSizes={"standard": 16 * text_percent // 100})
        text_size = self.evaluate("parseFloat(getComputedStyle(document.documentElement).fontSize)")
        assert text_size == 16 * text_percent / 100
        assert self.evaluate("matchMedia('(hover: none)').matches") == self.is_phone

    def open(self, room):
        """Opens a room with nothing saved."""
        self.send("Storage.clearDataForOrigin", origin=self.address, storageTypes="local_storage")
        self.send("Page.navigate", url=f"{self.address}/?room={room}")
        self.wait_until("document.querySelector('.stock-box') != null")

        # Chromium drops a touch that comes before it has painted anything.
        self.wait_until("performance.getEntriesByName('first-contentful-paint').length > 0")

    def press_keys(self, keys):
        for key in keys.split():
            self.send("Input.dispatchKeyEvent", type="keyDown", key=key)
            self.send("Input.dispatchKeyEvent", type="keyUp", key=key)


class QuietHandler(http.server.SimpleHTTPRequestHandler):
    def log_message(self, *_):
        pass


@contextlib.contextmanager
def open_tab(is_phone):
    program = os.environ.get("CHROME_PATH") or shutil.which("chromium") or sys.exit("no Chromium")
    handler = functools.partial(QuietHandler, directory=os.environ["SITE"])
    server = http.server.ThreadingHTTPServer(("127.0.0.1", 0), handler)
    threading.Thread(target=server.serve_forever, daemon=True).start()
    with tempfile.TemporaryDirectory(ignore_cleanup_errors=True) as profile:
        # Chromium takes its orders on descriptor 3, and answers on 4. It loads only this site.
        shell = ["sh", "-c", 'exec "$@" 3<&0 4>&1 </dev/null >/dev/null 2>&1', "sh"]
        flags = ["--headless", "--no-sandbox", "--remote-debugging-pipe", f"--user-data-dir={profile}"]

        # A headless browser has no mouse unless it's told so.
        flags.append("--blink-settings=primaryHoverType=2,primaryPointerType=4")
        pipes = {"stdin": subprocess.PIPE, "stdout": subprocess.PIPE}
        with subprocess.Popen(shell + [program] + flags, **pipes) as process:
            try:
                yield Tab(process, f"http://127.0.0.1:{server.server_port}", is_phone)
            finally:
                process.terminate()
