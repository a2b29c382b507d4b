"""Serves the built page and drives Chromium, for the scripts beside this file."""
import contextlib
import functools
import http.server
import json
import os
import shutil
import signal
import subprocess
import sys
import tempfile
import threading


class Browser:
    """Chromium, driven over the DevTools pipe, which is its files 3 and 4."""

    def __init__(self, program, profile):
        flags = ["--headless", "--remote-debugging-pipe", f"--user-data-dir={profile}"]
        if os.environ.get("STET_NO_BROWSER_SANDBOX") == "1":
            flags.append("--no-sandbox")
        self.command = ["sh", "-c", 'exec "$@" 3<&0 4>&1 >/dev/null 2>&1', "sh", program, *flags]
        self.start()

    def start(self):
        self.process = subprocess.Popen(
            self.command, stdin=subprocess.PIPE, stdout=subprocess.PIPE, start_new_session=True
        )
        self.unread, self.events = b"", []

    def crash(self):
        """Kills all of the browser's processes at once, and starts it again with no window."""
        os.killpg(self.process.pid, signal.SIGKILL)
        self.process.wait()
        self.start()

    def restart(self):
        """Quits, which puts all of the storage on disk, and starts again with no window."""
        self.call("Browser.close")
        self.process.wait()
        self.start()

    def receive(self):
        while b"\0" not in self.unread:
            self.unread += self.process.stdout.read1() or sys.exit("Chromium has stopped")
        message, self.unread = self.unread.split(b"\0", 1)
        message = json.loads(message)
        self.events.append((message.get("sessionId"), message.get("method")))
        return message

    def call(self, method, session=None, **params):
        request = {"id": 1, "method": method, "params": params, **({"sessionId": session} if session else {})}
        self.process.stdin.write(json.dumps(request).encode() + b"\0")
        self.process.stdin.flush()
        while "id" not in (reply := self.receive()):
            pass
        if "error" in reply or "exceptionDetails" in reply["result"]:
            sys.exit(f"{method} failed: {reply}")
        return reply["result"]

    def close(self):
        self.process.terminate()
        self.process.wait()


class Window:
    """A new, blank window, which runs `first_script` at the start of each page that it loads."""

    def __init__(self, browser, first_script=""):
        self.browser = browser
        self.attach_to_new_window(first_script)

    def attach_to_new_window(self, first_script):
        self.target = self.browser.call("Target.createTarget", url="about:blank", newWindow=True)
        self.session = self.browser.call("Target.attachToTarget", flatten=True, **self.target)["sessionId"]
        self.call("Page.enable")
        self.call("Page.addScriptToEvaluateOnNewDocument", source=first_script)

    def call(self, method, **params):
        return self.browser.call(method, self.session, **params)

    def visit(self, url):
        self.load("Page.navigate", url=url)

    def reload(self):
        self.load("Page.reload")

    def load(self, method, **params):
        self.browser.events.clear()
        self.call(method, **params)
        while (self.session, "Page.loadEventFired") not in self.browser.events:
            self.browser.receive()

    def run(self, function, argument=None):
        source = f"({function})({json.dumps(argument)})"
        reply = self.call("Runtime.evaluate", expression=source, awaitPromise=True, returnByValue=True)
        return reply["result"].get("value")

    def resize(self, width, height, is_phone=False):
        self.call("Emulation.setDeviceMetricsOverride", width=width, height=height, deviceScaleFactor=1, mobile=is_phone)

    def __enter__(self):
        return self

    def __exit__(self, *_):
        # It leaves its page first, so that the page has stopped by the time that this returns.
        self.visit("about:blank")
        self.browser.call("Target.closeTarget", **self.target)


class Site(http.server.SimpleHTTPRequestHandler):
    def log_message(self, *_):
        pass


@contextlib.contextmanager
def browser_and_site():
    """Gives a browser with no window yet, and the address of the page."""
    names = [os.environ.get("CHROME"), os.environ.get("CHROME_PATH"), "chromium", "google-chrome"]
    program = next((path for name in names if name and (path := shutil.which(name))), None)
    if program is None:
        sys.exit("this needs Chromium, on PATH or in CHROME_PATH")

    signal.signal(signal.SIGALRM, lambda *_: sys.exit("timed out"))
    signal.alarm(300)
    handler = functools.partial(Site, directory=os.environ["SITE"])
    server = http.server.ThreadingHTTPServer(("127.0.0.1", 0), handler)
    threading.Thread(target=server.serve_forever, daemon=True).start()
    with tempfile.TemporaryDirectory(ignore_cleanup_errors=True) as profile:
        browser = Browser(program, profile)
        try:
            yield browser, f"http://127.0.0.1:{server.server_port}/"
        finally:
            browser.close()
