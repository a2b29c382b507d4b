#!/usr/bin/env python3
"""With the ball open in several windows, each wager, whisper and naming is made once, and stands.

A window hears of another's save a few milliseconds late, which only a real browser shows.
"""
import sys
import time

from chromium import browser_and_site
from player import CHIPS, NOTE_SAVES, Player
from saves import OWN_KEY, USUAL_WAGERS, VERSION, dance

IS_NAMING_STORED = 'key => localStorage.getItem(key).includes("made")'

# Switches the whisper on at a given time, unless this window has heard by then that it's on.
SWITCH_ON_AT = """time => {
  setTimeout(() => document.querySelector("input[role=switch]:not(:checked)")?.click(), time - Date.now());
}"""


def open_everywhere(first_dance, version=VERSION):
    players[0].open_ball([first_dance], version)
    for player in players[1:]:
        player.open_page()


def open_your_turn(version=VERSION):
    """Opens a dance in which each rival has stayed."""
    open_everywhere(dance(["stay"] * 3, ranks=[6, 1, 7, 4]), version)
    for player in players:
        player.wait_for(".wager-list li:nth-child(3):last-child")


def expect_after_reloads(selector, wanted, occasion):
    for player in players:
        player.open_page()
        player.expect(selector, wanted, occasion)


def expect_rivals_answer_once(watchers, occasion):
    for player in watchers:
        player.wait_for(".wager-list li:nth-child(7), button.pass")
    saves = [saved["wagers"] for player in watchers for saved in player.noted_saves()]
    answers = sorted((wagers for wagers in saves if len(wagers) > 4), key=len)
    goes_on = all(len(a) < len(b) and a == b[: len(a)] for a, b in zip(answers, answers[1:]))
    if not answers or not goes_on:
        sys.exit(f"The rivals didn't each wager once {occasion}. These were saved: {answers}")


def check_first_choice_stands():
    """Names the jade 2 in one window, and passes in each of the others as soon as that's stored."""
    open_everywhere(dance(USUAL_WAGERS, guess=2))
    for player in players:
        player.wait_for("button.pass")
    players[0].press("m")
    for player in players[1:]:
        if not player.wait_until(IS_NAMING_STORED, OWN_KEY):
            sys.exit("The first window's naming wasn't stored")
        player.press("x")
    expect_after_reloads(CHIPS, "106 168 106 100 0", "After a naming and two late passes")


def check_whisper_is_paid_once():
    """Switches it on in every window at the same moment."""
    open_your_turn()
    moment = time.time() * 1000 + 1000
    for player in players:
        player.run(SWITCH_ON_AT, moment)
    for player in players:
        player.wait_for(".odds")
    expect_after_reloads(CHIPS, "117 119 119 119 2", "After a whisper in every window")
    for player in players:
        player.wait_for(".odds")


def check_rivals_wager_once():
    # Each window's turn also begins from another version of the save.
    for number, player in enumerate(players, 1):
        open_your_turn(version=number)
        player.click("button.raise")
        expect_rivals_answer_once(players, f"after a raise in window {number}")

    open_your_turn()
    players[0].click("button.raise")
    for player in players:
        player.open_page()
    expect_rivals_answer_once(players, "after every window was reloaded")

    open_your_turn()
    players[0].click("button.raise")
    players[0].visit("about:blank")
    expect_rivals_answer_once(players[1:], "after the player's window was left")


with browser_and_site() as (browser, url):
    players = [Player(browser, url, NOTE_SAVES) for _ in range(3)]
    players[0].open_page()
    check_first_choice_stands()
    check_whisper_is_paid_once()
    check_rivals_wager_once()
