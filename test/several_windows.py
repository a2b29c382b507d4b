#!/usr/bin/env python3
"""With the ball open in several windows, each wager, whisper and naming is made once, and stands.

A window hears of another's save a few milliseconds late, which only a real browser shows.
"""
import sys
import time

from chromium import SAVE_KEY, browser_and_site
from player import NOTE_SAVES, PRESS

WAIT_FOR = """async selector => {
  while (!document.querySelector(selector)) await new Promise(done => setTimeout(done, 20));
}"""

WAIT_FOR_NAMING = """async key => {
  while (!localStorage.getItem(key).includes("made")) await new Promise(done => setTimeout(done));
}"""

# Switches the whisper on at a given time, unless this window has heard by then that it's on.
SWITCH_ON_AT = """time => {
  setTimeout(() => document.querySelector("input[role=switch]:not(:checked)")?.click(), time - Date.now());
}"""


def run_in(window, function, argument=None):
    browser.session = window
    return browser.run(function, argument)


def store_in(window, ball):
    browser.session = window
    browser.store_ball(ball)


def visit(window, address):
    browser.session = window
    browser.visit(address)


def set_up(windows):
    """Opens a dance in which everyone has stayed, and it's the player's turn."""
    ball = {"dances": [{"ranks": [6, 1, 7, 4], "wagers": ["stay"] * 3}]}
    store_in(windows[0], ball)
    for window in windows:
        visit(window, url)
        run_in(window, WAIT_FOR, ".wager-list li:nth-child(3):last-child")


def player_raises(window):
    run_in(window, "() => document.querySelector('button.raise').click()")


def check_rivals_answer_once(windows, occasion):
    for window in windows:
        run_in(window, WAIT_FOR, ".wager-list li:nth-child(7), button.pass")
    saves = [dance["wagers"] for window in windows for dance in run_in(window, "() => saves")]
    answers = sorted((wagers for wagers in saves if len(wagers) > 4), key=len)
    goes_on = all(len(a) < len(b) and a == b[: len(a)] for a, b in zip(answers, answers[1:]))
    if not answers or not goes_on:
        sys.exit(f"The rivals didn't each wager once {occasion}. These were saved: {answers}")


def check_first_choice_stands(windows):
    """Names the jade 2 in one window, and passes in each of the others as soon as that's stored."""
    dance = {"ranks": [2, 7, 4, 6], "wagers": ["raise"] * 4 + ["stay"] * 3, "guess": 2, "naming": "awaited"}
    ball = {"stet_version": 2, "dances": [dance]}
    store_in(windows[0], ball)
    for window in windows:
        visit(window, url)
        run_in(window, WAIT_FOR, "button.pass")
    run_in(windows[0], PRESS, "m")
    for window in windows[1:]:
        run_in(window, WAIT_FOR_NAMING, SAVE_KEY)
        run_in(window, PRESS, "x")
    for window in windows:
        visit(window, url)
        run_in(window, WAIT_FOR, ".verdict")
        purses = run_in(window, "() => [...document.querySelectorAll('.purse')].map(it => it.textContent)")
        if purses != ["106", "168", "106", "100"]:
            sys.exit(f"The first window's naming didn't stand. The purses are {purses}")


def check_whisper_is_paid_once(windows):
    """Switches it on in every window at the same moment."""
    set_up(windows)
    moment = time.time() * 1000 + 1000
    for window in windows:
        run_in(window, SWITCH_ON_AT, moment)
    for window in windows:
        run_in(window, WAIT_FOR, ".odds")
    for window in windows:
        visit(window, url)
        run_in(window, WAIT_FOR, ".odds")
        chips = run_in(window, "() => [...document.querySelectorAll('.purse, .dish b')].map(it => it.textContent)")
        if chips != ["117", "119", "119", "119", "2"]:
            sys.exit(f"The whisper wasn't paid for just once. The purses and the dish are {chips}")


with browser_and_site() as (browser, url):
    windows = [browser.open_window(NOTE_SAVES) for _ in range(3)]
    visit(windows[0], url)
    check_first_choice_stands(windows)
    check_whisper_is_paid_once(windows)

    for number, window in enumerate(windows):
        set_up(windows)
        player_raises(window)
        check_rivals_answer_once(windows, f"after a raise in window {number}")

    set_up(windows)
    player_raises(windows[0])
    for window in windows:
        visit(window, url)
    check_rivals_answer_once(windows, "after every window was reloaded")

    set_up(windows)
    player_raises(windows[0])
    visit(windows[0], "about:blank")
    check_rivals_answer_once(windows[1:], "after the player's window was left")
