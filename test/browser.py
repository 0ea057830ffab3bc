"""Just enough of Chromium's DevTools protocol to stop a poster at a moment, and print it."""
import base64
import json
import os
import shutil
import subprocess
import sys
import tempfile
from contextlib import contextmanager
from pathlib import Path


class Tab:
    def __init__(self, chromium):
        self.chromium, self.unread, self.calls, self.session = chromium, b"", 0, {}
        target = self.call("Target.createTarget", url="about:blank")
        self.session = self.call("Target.attachToTarget", flatten=True, **target)

    def call(self, method, **params):
        self.calls += 1
        message = {"id": self.calls, "method": method, "params": params, **self.session}
        self.chromium.stdin.write(json.dumps(message).encode() + b"\0")
        self.chromium.stdin.flush()
        while True:
            while b"\0" not in self.unread:
                more = self.chromium.stdout.read1()
                assert more, "Chromium has stopped"
                self.unread += more
            text, self.unread = self.unread.split(b"\0", 1)
            message = json.loads(text)
            assert "error" not in message, message
            if message.get("id") == self.calls:
                return message["result"]

    def open(self, path):
        url = Path(path).resolve().as_uri()
        self.call("Page.navigate", url=url)
        self.evaluate("document.readyState == 'complete' || new Promise(done => addEventListener('load', () => done()))")
        assert self.evaluate("location.href") == url

    def evaluate(self, script):
        answer = self.call("Runtime.evaluate", expression=script, returnByValue=True, awaitPromise=True)
        assert "exceptionDetails" not in answer, answer
        return answer["result"].get("value")

    def stop_at(self, moment):
        """A moment is in milliseconds."""
        self.evaluate(f"""
            document.documentElement.pauseAnimations();
            document.documentElement.setCurrentTime({moment / 1000});
            new Promise(requestAnimationFrame)
        """)

    def print(self, **paper):
        """The PDF that Chromium would send to a printer."""
        return base64.b64decode(self.call("Page.printToPDF", **paper)["data"])


@contextmanager
def open_tab():
    """Skips the script if there's no Chromium."""
    program = shutil.which("chromium") or shutil.which("chromium-browser")
    if program is None:
        Path(os.environ["SKIP_FILE"]).write_text("Chromium isn't installed")
        sys.exit(0)
    with tempfile.TemporaryDirectory(ignore_cleanup_errors=True) as profile:
        flags = ["--headless", "--remote-debugging-pipe", "--disable-background-networking", f"--user-data-dir={profile}"]

        # Repainting just what has moved leaves a few pixels that depend on the frames before.
        flags.append("--disable-partial-raster")
        if os.environ.get("STET_NO_BROWSER_SANDBOX"):
            flags.append("--no-sandbox")

        # Chromium reads the protocol from descriptor 3, and writes it to 4.
        command = ["sh", "-c", 'exec "$@" 3<&0 4>&1 </dev/null >/dev/null', "sh", program, *flags]
        with subprocess.Popen(command, stdin=subprocess.PIPE, stdout=subprocess.PIPE, stderr=subprocess.DEVNULL) as chromium:
            yield Tab(chromium)
