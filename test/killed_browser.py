#!/usr/bin/env python3
"""Whatever was played two seconds before the browser is killed is there when it opens again.

Only a real browser can lose what a page has stored. You wear the 2, the Contessa the 7, Harlequin
the 4 and the Doctor the 6.
"""
import json
import sys
import time

from chromium import browser_and_site

USUAL_WAGERS = ["raise"] * 4 + ["stay"] * 3

TEXTS = "selector => [...document.querySelectorAll(selector)].map(it => it.textContent).join(' ')"
CLICK = "selector => document.querySelector(selector).click()"
CHIPS = ".purse, .dish b"


def expect(selector, wanted, occasion):
    deadline = time.time() + 10
    while (found := browser.run(TEXTS, selector)) != wanted:
        if time.time() > deadline:
            sys.exit(f"{occasion}, the page should show\n  {wanted}\nbut it shows\n  {found}")
        time.sleep(0.02)


def open_dance(wagers):
    """Opens a first dance, in a browser that has nothing else saved."""
    browser.visit("about:blank")
    browser.call("Storage.clearDataForOrigin", origin=url.rstrip("/"), storageTypes="all")
    browser.visit(url)
    ball = {"stet_version": 3, "dances": [{"ranks": [2, 7, 4, 6], "wagers": wagers, "naming": "awaited"}]}
    browser.run("text => localStorage.setItem('ball', text)", json.dumps(ball))
    browser.visit(url)
    expect(".guest .rank", "? 7 4 6", "Before any crash")


def crash_and_reopen():
    time.sleep(2)
    browser.crash()
    browser.open_window()
    browser.visit(url)


def check_pass_stands():
    open_dance(USUAL_WAGERS)
    browser.run(CLICK, "button.pass")
    expect(".own-mask", "You wore the jade 2.", "After a pass")
    crash_and_reopen()
    expect(".own-mask, .namings", "You wore the jade 2.", "After a pass and a crash")
    expect(CHIPS, "104 168 108 100 0", "After a pass and a crash")


def check_whisper_stays_bought():
    open_dance(USUAL_WAGERS[:3])
    browser.run(CLICK, "input[role=switch]")
    crash_and_reopen()
    expect(CHIPS, "117 118 116 112 2", "After a whisper and a crash")
    expect(".odds", "10% 55% 3% 28% 3% 1%", "After a whisper and a crash")


with browser_and_site() as (browser, url):
    browser.open_window()
    check_pass_stands()
    check_whisper_stays_bought()
