"""Plays the built page, for the scripts beside this file.

You wear the 2, the Contessa the 7, Harlequin the 4 and the Doctor the 6.
"""
import sys
import time

USUAL_WAGERS = ["raise"] * 4 + ["stay"] * 3
CHIPS = ".purse, .dish b"

TEXTS = "selector => [...document.querySelectorAll(selector)].map(it => it.textContent).join(' ')"

PRESS = """key => {
  document.querySelector("main").dispatchEvent(new KeyboardEvent("keydown", { key, bubbles: true }));
}"""

# Notes the first dance of each ball that a window saves.
NOTE_SAVES = """
window.saves = [];
const setItem = Storage.prototype.setItem;
Storage.prototype.setItem = function (key, text) {
  if (key.endsWith("ball")) saves.push(JSON.parse(text).dances[0]);
  setItem.call(this, key, text);
};
"""

# The rivals' pauses and the replay's never end, so that a moment holds still.
HOLD_STILL = """
const setTimer = setTimeout;
window.setTimeout = (run, ms, ...rest) => ms >= 500 ? 0 : setTimer(run, ms, ...rest);
"""


class Player:
    def __init__(self, browser, url):
        self.browser, self.url = browser, url
        browser.open_window()

    def click(self, selector):
        self.browser.run("selector => document.querySelector(selector).click()", selector)

    def press(self, key):
        self.browser.run(PRESS, key)

    def read(self, selector):
        return self.browser.run(TEXTS, selector)

    def expect(self, selector, wanted, occasion):
        deadline = time.time() + 30
        while (found := self.read(selector)) != wanted:
            if time.time() > deadline:
                sys.exit(f"{occasion}, the page should show\n  {wanted}\nbut it shows\n  {found}")
            time.sleep(0.02)

    def open_invitation(self):
        self.browser.visit("about:blank")
        self.browser.call("Storage.clearDataForOrigin", origin=self.url.rstrip("/"), storageTypes="all")
        self.browser.visit(self.url)
        self.expect(".join button", "Join the ball", "With nothing saved")

    def open_dance(self, wagers):
        """Opens a first dance that an earlier release has saved."""
        self.open_invitation()
        dance = {"ranks": [2, 7, 4, 6], "wagers": wagers, "naming": "awaited"}
        self.browser.store_ball({"stet_version": 3, "dances": [dance]}, key="ball")
        self.browser.visit(self.url)
        self.expect(".guest .rank", "? 7 4 6", "In the first dance")

    def open_window(self, first_script=""):
        self.browser.open_window(first_script)
        self.browser.visit(self.url)

    def crash_and_reopen(self, first_script=""):
        time.sleep(2)
        self.browser.crash()
        self.open_window(first_script)
