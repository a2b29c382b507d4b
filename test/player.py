"""Plays the built page, for the scripts beside this file."""
import sys
import time

import saves
from chromium import Window

CHIPS = ".purse, .dish b"

TEXTS = "selector => [...document.querySelectorAll(selector)].map(it => it.textContent).join(' ')"

PRESS = """key => {
  document.querySelector("main").dispatchEvent(new KeyboardEvent("keydown", { key, bubbles: true }));
}"""

# This asks in the page, so that it answers within a few milliseconds. It gives up after 30 seconds.
WAIT_UNTIL = """async argument => {
  for (const deadline = Date.now() + 30000; !(%s)(argument);) {
    if (Date.now() > deadline) return false;
    await new Promise(done => setTimeout(done));
  }
  return true;
}"""

# Notes the first dance of each ball that a window saves.
NOTE_SAVES = """
window.saves = [];
const setItem = Storage.prototype.setItem;
Storage.prototype.setItem = function (key, text) {
  if (key.endsWith("ball")) saves.push(JSON.parse(text).dances[0]);
  setItem.call(this, key, text);
};
"""

# The rivals' pauses and the replay's never end, so that a moment holds still.
HOLD_STILL = """
const setTimer = setTimeout;
window.setTimeout = (run, ms, ...rest) => ms >= 500 ? 0 : setTimer(run, ms, ...rest);
"""


class Player(Window):
    """A window of its own in which to play the page, which it has yet to open."""

    def __init__(self, browser, url, first_script=""):
        super().__init__(browser, first_script)
        self.url = url

    def wait_until(self, question, argument):
        return self.run(WAIT_UNTIL % question, argument)

    def wait_for(self, selector):
        if not self.wait_until("selector => document.querySelector(selector)", selector):
            sys.exit(f"The page never showed {selector}")

    def expect(self, selector, wanted, occasion):
        if not self.wait_until(f"([selector, wanted]) => ({TEXTS})(selector) === wanted", [selector, wanted]):
            sys.exit(f"{occasion}, the page should show\n  {wanted}\nbut it shows\n  {self.read(selector)}")

    def read(self, selector):
        return self.run(TEXTS, selector)

    def click(self, selector):
        self.wait_for(selector)
        self.run("selector => document.querySelector(selector).click()", selector)

    def press(self, key):
        self.run(PRESS, key)

    def noted_saves(self):
        """Needs NOTE_SAVES as the window's first script."""
        return self.run("() => saves")

    def open_page(self):
        self.visit(self.url)
        self.wait_for("main")

    def open_invitation(self):
        self.visit("about:blank")
        self.call("Storage.clearDataForOrigin", origin=self.url.rstrip("/"), storageTypes="all")
        self.open_page()
        self.expect(".join button", "Join the ball", "With nothing saved")

    def open_ball(self, dances, version=saves.VERSION, key=saves.OWN_KEY):
        """The page must be open already."""
        self.run("([key, text]) => localStorage.setItem(key, text)", [key, saves.text_of(dances, version)])
        self.open_page()

    def open_earlier_save(self, wagers):
        """Opens a first dance that an earlier release has saved, with nothing else in the storage."""
        self.open_invitation()
        self.open_ball([saves.dance(wagers)], key=saves.EARLIER_KEY)
        self.expect(".guest .rank", "? 7 4 6", "In the first dance")

    def open_another_window(self, first_script=""):
        """Goes on in a new window, and leaves any old one open."""
        self.attach_to_new_window(first_script)
        self.open_page()

    def crash_and_reopen(self, first_script=""):
        time.sleep(2)
        self.browser.crash()
        self.open_another_window(first_script)
