"""Writes a ball as the page saves it, for the scripts beside this file."""
import json

# What the browser's own storage calls the page's save, and an earlier release's.
OWN_KEY = "stet-account/:unsent/ball"
EARLIER_KEY = "ball"

VERSION = 3
ADDED_IN_VERSION = {"naming": 2, "has_whisper": 3}

USUAL_WAGERS = ["raise"] * 4 + ["stay"] * 3


def dance(wagers, **details):
    """Unless told otherwise, you wear the 2, the Contessa the 7, Harlequin the 4 and the Doctor the 6."""
    return {"ranks": [2, 7, 4, 6], "wagers": wagers, "naming": "awaited", **details}


def text_of(dances, version):
    """An earlier version lacks what was added since, and the first doesn't give its number."""
    ball = {"stet_version": version} if version > 1 else {}
    ball["dances"] = [
        {field: value for field, value in it.items() if ADDED_IN_VERSION.get(field, 1) <= version}
        for it in dances
    ]
    return json.dumps(ball)
