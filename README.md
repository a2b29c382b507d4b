# The Mask You Wear

A wagering game at a masked ball. You see everyone's mask but your own, and have to read yours from
how the others bet. Your three rivals are reading theirs in the same way, so they can be bluffed.
After each showdown, a replay in thought bubbles shows how every wager moved every guest's guess.

It's a page of HTML and SVG, written in Stet. Stet's pages are experimental, and this one has been
tried only in Chromium. Running it needs Node 22.15 or later.

    stet run --watch    # serves it at http://127.0.0.1:8080
    stet test           # runs the tests
    stet prove          # proves the claims
    stet release        # writes the site to site/dist

## How to play

- There are nine masks: ruby 1, 4 and 7, jade 2, 5 and 8, and azure 3, 6 and 9. A mask scores its
  number, plus 4 if another guest wears its color, even one who has withdrawn.
- Everyone stakes 1 chip. In turn, **raise** (R) to double the stake, up to 16, **stay** (S) to match
  it, or **withdraw** (W).
- The showdown comes when one guest is left, or when all who are left have matched the stake and have
  either spoken twice or reached 16. The best score among them takes the pot. A tie splits it, and an
  odd chip goes to the winner further to the right.
- Try on a mask to see the scores that it would give, and to make it your guess. "Whisper me the odds"
  does the reasoning for you.
- Step through the replay with the arrow keys, the slider or the chart. Your own bubble shows what you
  could have worked out. In a "chance of winning", a tie counts as half.
- Everyone starts with 120 chips, and the richest after seven dances wins the night.

The ball is saved in the browser after every change. The save includes your mask, so don't look.

## How the guests think

Each guest has a temperament, known to all, that turns a chance of winning into odds of raising,
staying or withdrawing. The rivals assume a fixed, rather loose one for you. A guest weighs each mask
that she can't see by how likely the others' wagers would have been if she wore it, allowing for what
they had learned in turn. `site/src/evidence.stet` explains how one table does that to any depth.

## The rules that it keeps

These are proved, for every call that returns:

- **No guest's decision uses their own mask.** Swap it for any other, and with the same wagers and the
  same roll of the dice, they believe the same and decide the same (`minds.stet`).
- **A mask that a guest can see has zero chance in their beliefs.** Every other mask, including the
  true one, keeps some chance (`belief.stet`, `minds.stet`).
- **Chips paid out equal chips wagered, exactly.** They go only to the best score still in, and tied
  winners' shares differ by at most one. The purses and the table always hold 480 chips between them,
  and no purse goes below zero (`dance.stet`, `ball.stet`).
- No two guests wear the same mask, and a mask scores its number, plus 4 for a shared color.
- Nobody wagers out of turn, and all who contest a showdown have paid the same. A rival never chooses
  a wager that the rules would refuse.

These are only tested:

- The sizes of the chances. They're compared with a slow recursive model, and with figures for one
  wager that were worked out separately.
- That the betting ends, which is tried for every sequence of wagers from one opener.
- That reading the wagers wins more than ignoring them, over 120 seeded dances.
- That the page hands the rules the right dance and seat, and that a save comes back as it was.
- All that the page draws, including that nothing on the screen depends on your mask before the
  showdown.

## The code

It's all in `site/src`.

| Part | Files |
|-|-|
| The rules | `masks`, `betting`, `showdown`, `dance`, `ball`, `saved` |
| The reasoning | `belief`, `temperament`, `evidence`, `minds` |
| What to show, as plain values | `scene`, `replay`, `words`, `cast` |
| The page's state | `game`, `playback`, `commands` |
| The views | `app`, and the rest |

The page uses Stet's look, dialogs, tooltips, shortcuts, icons and data table. The charts are drawn by
hand, since this copy of Stet has no part for them.
