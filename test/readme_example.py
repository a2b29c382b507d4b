#!/usr/bin/env python3
"""The dance in README.md plays as it's told there, from the lines that it gives for the console."""
import pathlib
import re
import sys

from chromium import browser_and_site
from player import HOLD_STILL, Player

README = (pathlib.Path(__file__).parent.parent / "README.md").read_text(encoding="utf-8")
CONSOLE_LINES = re.search(r"```js\n(.*?)```", README, re.DOTALL)[1]


def expect_as_told(selector, shown, told=None):
    """The page shows this, and README.md quotes it, or else tells it in these words."""
    player.expect(selector, shown, "In README.md's dance")
    if (told or shown) not in " ".join(README.split()):
        sys.exit(f"README.md should say\n  {told or shown}")


def check_betting():
    expect_as_told(".guest .rank", "? 7 4 6", "the ruby 7, Harlequin the ruby 4 and the Doctor the azure 6")
    expect_as_told(".place:nth-child(2) .score", "7 + 4 = 11")
    expect_as_told(".tally", "Pot 5 · Stake 2")
    expect_as_told(".whisper", "Whisper me the odds for 2 chips")
    player.click("input[role=switch]")
    expect_as_told(".choice:nth-child(2) .odds", "52%", "the jade 2 a chance of 52%")
    expect_as_told(".choice:has(.win) :is(.rank, .odds)", "9 1%", "the azure 9, which alone would beat her, 1%")
    player.press("w")


def check_naming_and_showdown():
    player.click(".choice:nth-child(2)")
    expect_as_told(".name small", "the jade 2, pay 4", "press M to stake 4 chips")
    player.press("m")
    expect_as_told(".verdict", "Contessa takes 5 chips unopposed")
    expect_as_told(".own-mask", "You wore the jade 2, just as you guessed!")
    shares = "You and Harlequin take 7 each from the dish of 14."
    expect_as_told(".shares", f"{shares} Nothing stays in the dish.", shares)
    expect_as_told(".purse", "120 123 122 115", "120, 123, 122 and 115")


def check_replay():
    player.press("ArrowRight")
    expect_as_told(".you .truth .chance", "17", "the jade 2 from 17%")
    player.press("ArrowRight")
    expect_as_told(".count", "1 of 4")
    expect_as_told(".you .truth .chance", "54", "from 17% to 54%")
    grounds = "Contessa reckoned the chance of winning at 67%."
    expect_as_told(".caption p", f"{grounds} You lose the most heart, from an expected score of 6.7 to 3.6.", grounds)
    player.press("n")
    player.expect(".progress", "Dance 2 of 7", "After README.md's dance")


with browser_and_site() as (browser, url):
    player = Player(browser, url, HOLD_STILL)
    player.open_invitation()
    player.load("Runtime.evaluate", expression=CONSOLE_LINES)
    check_betting()
    check_naming_and_showdown()
    check_replay()
