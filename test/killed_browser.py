#!/usr/bin/env python3
"""Whatever was played two seconds before the browser is killed is there when it opens again.

Only a real browser can lose what a page has stored. You wear the 2, the Contessa the 7, Harlequin
the 4 and the Doctor the 6.
"""
import json
import sys
import time

from chromium import browser_and_site

USUAL_WAGERS = ["raise"] * 4 + ["stay"] * 3

TEXTS = "selector => [...document.querySelectorAll(selector)].map(it => it.textContent).join(' ')"
CLICK = "selector => document.querySelector(selector).click()"
CHIPS = ".purse, .dish b"

PRESS = """key => {
  document.querySelector("main").dispatchEvent(new KeyboardEvent("keydown", { key, bubbles: true }));
}"""

CLICK_LEAVE = """() => {
  const button = [...document.querySelectorAll("dialog button")].find(it => it.textContent === "Leave");
  button?.click();
  return button !== undefined;
}"""

WAIT_FOR_PLAYER = """async () => {
  const selector = "button.stay:not([aria-disabled=true]), button.pass, .verdict";
  do await new Promise(done => setTimeout(done, 100)); while (!document.querySelector(selector));
}"""

# All that play changes, but for what the replay moves by itself.
PLAY = ".progress, .guest .rank, .wager-list, .tally, .odds, .result"

# Plays on as soon as anything is drawn, which may be before the page has all of its save.
HASTY_PLAYER = f"""
new MutationObserver((_, observer) => {{
  if (!document.querySelector("main")) return;
  observer.disconnect();
  document.querySelector(".join button, button.choice")?.click();
  ({PRESS})("m");
}}).observe(document, {{ subtree: true, childList: true }});
"""


def expect(selector, wanted, occasion):
    deadline = time.time() + 10
    while (found := browser.run(TEXTS, selector)) != wanted:
        if time.time() > deadline:
            sys.exit(f"{occasion}, the page should show\n  {wanted}\nbut it shows\n  {found}")
        time.sleep(0.02)


def open_invitation():
    browser.visit("about:blank")
    browser.call("Storage.clearDataForOrigin", origin=url.rstrip("/"), storageTypes="all")
    browser.visit(url)
    expect(".join button", "Join the ball", "With nothing saved")


def open_dance(wagers):
    open_invitation()
    ball = {"stet_version": 3, "dances": [{"ranks": [2, 7, 4, 6], "wagers": wagers, "naming": "awaited"}]}
    browser.run("text => localStorage.setItem('ball', text)", json.dumps(ball))
    browser.visit(url)
    expect(".guest .rank", "? 7 4 6", "Before any crash")


def crash_and_reopen(first_script="", window_count=1):
    time.sleep(2)
    browser.crash()
    for _ in range(window_count):
        browser.open_window(first_script)
        browser.visit(url)


def check_pass_stands():
    open_dance(USUAL_WAGERS)
    browser.run(CLICK, "button.pass")
    expect(".own-mask", "You wore the jade 2.", "After a pass")
    crash_and_reopen()
    expect(".own-mask, .namings", "You wore the jade 2.", "After a pass and a crash")
    expect(CHIPS, "104 168 108 100 0", "After a pass and a crash")


def check_whisper_stays_bought():
    open_dance(USUAL_WAGERS[:3])
    browser.run(CLICK, "input[role=switch]")
    crash_and_reopen()
    expect(CHIPS, "117 118 116 112 2", "After a whisper and a crash")
    expect(".odds", "10% 55% 3% 28% 3% 1%", "After a whisper and a crash")


def start_new_ball():
    browser.run(CLICK, "[aria-label=Standings]")
    expect("dialog h2", "The night so far", "In the standings")
    browser.run(CLICK, "dialog footer button:last-child")
    while not browser.run(CLICK_LEAVE):
        time.sleep(0.02)


def check_each_change_stands():
    """Plays from the invitation into a second ball, with a crash after each kind of change."""
    open_invitation()
    changes = {
        "joining, and the rivals' wagers": lambda: browser.run(CLICK, ".join button"),
        "a guess": lambda: browser.run(CLICK, "button.choice"),
        "a whisper": lambda: browser.run(CLICK, "input[role=switch]"),
        "a withdrawal": lambda: browser.run(PRESS, "w"),
        "a naming": lambda: browser.run(PRESS, "m"),
        "the next deal": lambda: browser.run(PRESS, "n"),
        "a new ball": start_new_ball,
    }
    for number, (change, make) in enumerate(changes.items()):
        make()
        browser.run(WAIT_FOR_PLAYER)
        shown = browser.run(TEXTS, PLAY)
        crash_and_reopen(window_count=1 + number % 2)
        expect(PLAY, shown, f"After {change} and a crash")


def check_haste_undoes_nothing():
    open_dance(USUAL_WAGERS)
    browser.run(CLICK, "button.pass")
    for first_script, occasion in [(HASTY_PLAYER, "After a hasty naming"), ("", "After a second crash")]:
        crash_and_reopen(first_script)
        expect(".own-mask", "You wore the jade 2.", occasion)
        expect(CHIPS, "104 168 108 100 0", occasion)


with browser_and_site() as (browser, url):
    browser.open_window()
    check_pass_stands()
    check_whisper_stays_bought()
    check_each_change_stands()
    check_haste_undoes_nothing()
