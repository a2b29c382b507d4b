#!/usr/bin/env python3
"""Whatever was played two seconds before the browser is killed is there when it opens again.

Only a real browser can lose what a page has stored.
"""
from chromium import browser_and_site
from player import CHIPS, Player
from saves import USUAL_WAGERS

LEAVE_BUTTON = """() => [...document.querySelectorAll("dialog button")].find(it => it.textContent === "Leave")"""

# What's there once the page waits for the player.
YOUR_MOVE = "button.stay:not([aria-disabled=true]), button.pass, .verdict"

# All that play changes, but for what the replay moves by itself.
PLAY = ".progress, .guest .rank, .wager-list, .tally, .odds, .result"


def check_pass_stands():
    player.open_earlier_save(USUAL_WAGERS)
    player.click("button.pass")
    player.expect(".own-mask", "You wore the jade 2.", "After a pass")
    player.crash_and_reopen()
    player.expect(".own-mask, .namings", "You wore the jade 2.", "After a pass and a crash")
    player.expect(CHIPS, "104 168 108 100 0", "After a pass and a crash")


def check_whisper_stays_bought():
    player.open_earlier_save(USUAL_WAGERS[:3])
    player.click("input[role=switch]")
    player.crash_and_reopen()
    player.expect(CHIPS, "117 118 116 112 2", "After a whisper and a crash")
    player.expect(".odds", "10% 55% 3% 28% 3% 1%", "After a whisper and a crash")


def start_new_ball():
    player.click("[aria-label=Standings]")
    player.expect("dialog h2", "The night so far", "In the standings")
    player.click("dialog footer button:last-child")
    player.wait_until(LEAVE_BUTTON, None)
    player.run(f"() => ({LEAVE_BUTTON})().click()")


def check_each_change_stands():
    """Plays from the invitation into a second ball, with a crash after each kind of change."""
    player.open_invitation()
    changes = {
        "joining, and the rivals' wagers": lambda: player.click(".join button"),
        "a guess": lambda: player.click("button.choice"),
        "a whisper": lambda: player.click("input[role=switch]"),
        "a withdrawal": lambda: player.press("w"),
        "a naming": lambda: player.press("m"),
        "the next deal": lambda: player.press("n"),
        "a new ball": start_new_ball,
    }
    for number, (change, make) in enumerate(changes.items()):
        make()
        player.wait_for(YOUR_MOVE)
        shown = player.read(PLAY)
        player.crash_and_reopen()
        if number % 2 == 1:
            player.open_another_window()
        player.expect(PLAY, shown, f"After {change} and a crash")


with browser_and_site() as (browser, url):
    player = Player(browser, url)
    check_pass_stands()
    check_whisper_stays_bought()
    check_each_change_stands()
