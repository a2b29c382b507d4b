#!/usr/bin/env python3
"""Until the showdown, the built page is the same whichever mask the player wears.

A page test can only ask for attributes by name. This compares the whole document, in Chromium.
"""
import os
import re
import sys

from chromium import browser_and_site
from player import HOLD_STILL

# Between them, these leave the player each of the nine masks.
RIVALS = [[7, 9, 3], [1, 2, 8]]

# Harlequin opens the second dance, so the third wager is the player's.
MOMENTS = {
    "before any wager": [],
    "on your turn": ["raise", "raise"],
    "once you have stayed": ["raise", "raise", "stay"],
    "once you have withdrawn": ["raise", "raise", "withdraw"],
    "at 16, once you have withdrawn": ["raise", "raise", "withdraw", "raise", "raise"],
    "at the naming": ["raise"] * 4 + ["stay"] * 3,
    "at the naming, with one guest left": ["raise", "withdraw", "withdraw", "withdraw"],
}
SHOWDOWN = ["raise", "withdraw", "withdraw", "withdraw"]

# The data table draws an id for itself each time that it appears.
RANDOM_ID = re.compile(r"[0-9a-f]{8}(-[0-9a-f]{4}){3}-[0-9a-f]{12}")

# Gives the document as it opens, and again after each click.
TOUR = """async clicks => {
  const frame = () => new Promise(requestAnimationFrame);
  const find = async selector => {
    while (!document.querySelector(selector)) await frame();
    return document.querySelector(selector);
  };
  const documents = [];
  for (const [control, outcome] of clicks) {
    if (control) (await find(control)).click();
    await find(outcome);
    await frame();
    documents.push(document.documentElement.outerHTML);
  }
  return documents;
}"""
OPENING = [None, ".guest"]
CLICKS = [
    OPENING,
    ["input[role=switch]", ".odds"],
    ["button.choice", ".guessed"],
    ["[aria-label=Standings]", ".podium"],
]


def tour(browser, url, ranks, wagers, clicks, naming="awaited"):
    first = {"ranks": [1, 2, 3, 4], "wagers": ["withdraw"] * 3}
    ball = {"stet_version": 2, "dances": [first, {"ranks": ranks, "wagers": wagers, "naming": naming}]}
    browser.store_ball(ball)
    browser.visit(url)
    documents = browser.run(TOUR, clicks)
    if "Dance 2 of 7" not in documents[0]:
        sys.exit("the page didn't open the ball that was saved")
    return RANDOM_ID.sub("", "\n".join(documents))


def compare(browser, url):
    browser.visit(url)
    for rivals in RIVALS:
        usual, *others = [rank for rank in range(1, 10) if rank not in rivals]
        for moment, wagers in MOMENTS.items():
            expected = tour(browser, url, [usual, *rivals], wagers, CLICKS)
            for own in others:
                found = tour(browser, url, [own, *rivals], wagers, CLICKS)
                if found != expected:
                    at = max(len(os.path.commonprefix([found, expected])) - 80, 0)
                    sys.exit(
                        f"The page gives your mask away {moment}.\n"
                        f"In the {usual}: {expected[at:at + 200]}\nIn the {own}: {found[at:at + 200]}"
                    )

    # This shows that the comparison can see a mask.
    showdowns = {tour(browser, url, [own, 7, 9, 3], SHOWDOWN, [OPENING], "not_held") for own in [1, 8]}
    if len(showdowns) == 1:
        sys.exit("the page is the same in either mask, even after the showdown")


with browser_and_site() as (browser, url):
    browser.open_window(HOLD_STILL)
    compare(browser, url)
