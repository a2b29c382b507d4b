#!/usr/bin/env python3
"""Until the showdown, the built page is the same whichever mask the player wears.

A page test can only ask for attributes by name. This compares the whole document, in Chromium.
"""
import functools
import http.server
import json
import os
import re
import shutil
import signal
import subprocess
import sys
import tempfile
import threading

# Between them, these leave the player each of the nine masks.
RIVALS = [[7, 9, 3], [1, 2, 8]]

# Harlequin opens the second dance, so the third wager is the player's.
MOMENTS = {
    "before any wager": [],
    "on your turn": ["raise", "raise"],
    "once you have stayed": ["raise", "raise", "stay"],
    "once you have withdrawn": ["raise", "raise", "withdraw"],
}
SHOWDOWN = ["raise", "withdraw", "withdraw", "withdraw"]

# The data table draws an id for itself each time that it appears.
RANDOM_ID = re.compile(r"[0-9a-f]{8}(-[0-9a-f]{4}){3}-[0-9a-f]{12}")

# The rivals' pauses never end, so that a moment holds still.
HOLD_STILL = """
const setTimer = setTimeout;
window.setTimeout = (run, ms, ...rest) => ms >= 500 ? 0 : setTimer(run, ms, ...rest);
"""

# Gives the document as it opens, and again after each click.
TOUR = """async clicks => {
  const frame = () => new Promise(requestAnimationFrame);
  const find = async selector => {
    while (!document.querySelector(selector)) await frame();
    return document.querySelector(selector);
  };
  const documents = [];
  for (const [control, outcome] of clicks) {
    if (control) (await find(control)).click();
    await find(outcome);
    await frame();
    documents.push(document.documentElement.outerHTML);
  }
  return documents;
}"""
OPENING = [None, ".guest"]
CLICKS = [
    OPENING,
    ["input[role=switch]", ".odds"],
    ["button.choice", ".guessed"],
    ["[aria-label=Standings]", ".podium"],
]


class Browser:
    """One tab of Chromium, driven over the DevTools pipe, which is its files 3 and 4."""

    def __init__(self, program, profile):
        flags = ["--headless", "--remote-debugging-pipe", f"--user-data-dir={profile}"]
        if os.environ.get("STET_NO_BROWSER_SANDBOX") == "1":
            flags.append("--no-sandbox")
        self.process = subprocess.Popen(
            ["sh", "-c", 'exec "$@" 3<&0 4>&1 >/dev/null 2>&1', "sh", program, *flags],
            stdin=subprocess.PIPE,
            stdout=subprocess.PIPE,
        )
        self.unread, self.events, self.session = b"", [], {}

    def open_tab(self):
        target = self.call("Target.createTarget", url="about:blank")
        self.session = self.call("Target.attachToTarget", flatten=True, **target)
        self.call("Page.enable")
        self.call("Page.addScriptToEvaluateOnNewDocument", source=HOLD_STILL)

    def receive(self):
        while b"\0" not in self.unread:
            self.unread += self.process.stdout.read1() or sys.exit("Chromium has stopped")
        message, self.unread = self.unread.split(b"\0", 1)
        message = json.loads(message)
        self.events.append(message.get("method"))
        return message

    def call(self, method, **params):
        request = {"id": 1, "method": method, "params": params, **self.session}
        self.process.stdin.write(json.dumps(request).encode() + b"\0")
        self.process.stdin.flush()
        while "id" not in (reply := self.receive()):
            pass
        if "error" in reply or "exceptionDetails" in reply["result"]:
            sys.exit(f"{method} failed: {reply}")
        return reply["result"]

    def visit(self, url):
        self.events.clear()
        self.call("Page.navigate", url=url)
        while "Page.loadEventFired" not in self.events:
            self.receive()

    def run(self, function, argument):
        source = f"({function})({json.dumps(argument)})"
        reply = self.call("Runtime.evaluate", expression=source, awaitPromise=True, returnByValue=True)
        return reply["result"].get("value")

    def close(self):
        self.process.terminate()
        self.process.wait()


class Site(http.server.SimpleHTTPRequestHandler):
    def log_message(self, *_):
        pass


def tour(browser, url, ranks, wagers, clicks):
    first = {"ranks": [1, 2, 3, 4], "wagers": ["withdraw"] * 3}
    ball = {"dances": [first, {"ranks": ranks, "wagers": wagers}]}
    browser.run("text => localStorage.setItem('ball', text)", json.dumps(ball))
    browser.visit(url)
    documents = browser.run(TOUR, clicks)
    if "Dance 2 of 7" not in documents[0]:
        sys.exit("the page didn't open the ball that was saved")
    return RANDOM_ID.sub("", "\n".join(documents))


def compare(browser, url):
    browser.visit(url)
    for rivals in RIVALS:
        usual, *others = [rank for rank in range(1, 10) if rank not in rivals]
        for moment, wagers in MOMENTS.items():
            expected = tour(browser, url, [usual, *rivals], wagers, CLICKS)
            for own in others:
                found = tour(browser, url, [own, *rivals], wagers, CLICKS)
                if found != expected:
                    at = max(len(os.path.commonprefix([found, expected])) - 80, 0)
                    sys.exit(
                        f"The page gives your mask away {moment}.\n"
                        f"In the {usual}: {expected[at:at + 200]}\nIn the {own}: {found[at:at + 200]}"
                    )

    # This shows that the comparison can see a mask.
    if len({tour(browser, url, [own, 7, 9, 3], SHOWDOWN, [OPENING]) for own in [1, 8]}) == 1:
        sys.exit("the page is the same in either mask, even after the showdown")


def main():
    names = [os.environ.get("CHROME"), os.environ.get("CHROME_PATH"), "chromium", "google-chrome"]
    program = next((path for name in names if name and (path := shutil.which(name))), None)
    if program is None:
        sys.exit("this needs Chromium, on PATH or in CHROME_PATH")

    signal.signal(signal.SIGALRM, lambda *_: sys.exit("timed out"))
    signal.alarm(300)
    handler = functools.partial(Site, directory=os.environ["SITE"])
    server = http.server.ThreadingHTTPServer(("127.0.0.1", 0), handler)
    threading.Thread(target=server.serve_forever, daemon=True).start()
    with tempfile.TemporaryDirectory(ignore_cleanup_errors=True) as profile:
        browser = Browser(program, profile)
        try:
            browser.open_tab()
            compare(browser, f"http://127.0.0.1:{server.server_port}/")
        finally:
            browser.close()


main()
