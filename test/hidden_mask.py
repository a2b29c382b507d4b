#!/usr/bin/env python3
"""Until the showdown, the built page is the same whichever mask the player wears.

A page test can only ask for attributes by name. This compares the whole document, in Chromium.
"""
import os
import re
import sys

from chromium import browser_and_site
from player import HOLD_STILL, Player
from saves import USUAL_WAGERS, dance

# Between them, these leave the player each of the nine masks.
RIVALS = [[7, 9, 3], [1, 2, 8]]

# Harlequin opens the second dance, so the third wager is the player's.
MOMENTS = {
    "before any wager": [],
    "on your turn": ["raise", "raise"],
    "once you have stayed": ["raise", "raise", "stay"],
    "once you have withdrawn": ["raise", "raise", "withdraw"],
    "at 16, once you have withdrawn": ["raise", "raise", "withdraw", "raise", "raise"],
    "at the naming": USUAL_WAGERS,
    "at the naming, with one guest left": ["raise", "withdraw", "withdraw", "withdraw"],
}

# The data table draws an id for itself each time that it appears.
RANDOM_ID = re.compile(r"[0-9a-f]{8}(-[0-9a-f]{4}){3}-[0-9a-f]{12}")

DOCUMENT = "() => new Promise(requestAnimationFrame).then(() => document.documentElement.outerHTML)"

# Each control, and what appears once it's clicked.
CLICKS = {"input[role=switch]": ".odds", "button.choice": ".guessed", "[aria-label=Standings]": ".podium"}

FIRST_DANCE = dance(["withdraw"] * 3, ranks=[1, 2, 3, 4], naming={"made": [None, None, 9, 4]})


def tour(second_dance, clicks):
    """Gives the document as it opens, and again after each click."""
    player.open_ball([FIRST_DANCE, second_dance])
    player.expect(".progress", "Dance 2 of 7", "With two dances saved")
    documents = [player.run(DOCUMENT)]
    for control, outcome in clicks.items():
        player.click(control)
        player.wait_for(outcome)
        documents.append(player.run(DOCUMENT))
    return RANDOM_ID.sub("", "\n".join(documents))


def check_each_mask_looks_the_same():
    for rivals in RIVALS:
        usual, *others = [rank for rank in range(1, 10) if rank not in rivals]
        for moment, wagers in MOMENTS.items():
            expected = tour(dance(wagers, ranks=[usual, *rivals]), CLICKS)
            for own in others:
                found = tour(dance(wagers, ranks=[own, *rivals]), CLICKS)
                if found != expected:
                    at = max(len(os.path.commonprefix([found, expected])) - 80, 0)
                    sys.exit(
                        f"The page gives your mask away {moment}.\n"
                        f"In the {usual}: {expected[at:at + 200]}\nIn the {own}: {found[at:at + 200]}"
                    )


def check_comparison_can_see_a_mask():
    wagers, passed = MOMENTS["at the naming, with one guest left"], {"made": [None] * 4}
    showdowns = {tour(dance(wagers, ranks=[own, 7, 9, 3], naming=passed), {}) for own in [1, 8]}
    if len(showdowns) == 1:
        sys.exit("the page is the same in either mask, even after the showdown")


with browser_and_site() as (browser, url):
    player = Player(browser, url, HOLD_STILL)
    player.open_page()
    check_each_mask_looks_the_same()
    check_comparison_can_see_a_mask()
