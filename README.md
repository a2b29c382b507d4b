# The Mask You Wear

This is a wagering game at a masked ball. You see everyone's mask but your own, and have to read
yours from how the others bet. Your three rivals are reading theirs in the same way, so they can be
bluffed. After each showdown, a replay in thought bubbles shows how every wager moved every guest's
guess.

It's a page of HTML and SVG, written in Stet. Stet's pages are experimental, and this one has been
tried only in Chromium. It needs Node 22.15 or later.

## Play a dance

    stet run

Open http://127.0.0.1:8080, and press "Join the ball" for a random deal. To get the dance below
instead, open the page in a private window, so as to keep your own ball, and paste this into the
browser's console.

```js
localStorage["stet-account/:unsent/ball"] = JSON.stringify({ stet_version: 3, dances: [
  { ranks: [2, 7, 4, 6], wagers: ["raise", "withdraw", "withdraw"], naming: "awaited" }] });
location.reload();
```

1. **Look at the deal.** The Contessa wears the ruby 7, Harlequin the ruby 4 and the Doctor the
   azure 6. With two rubies in the room, her score is "7 + 4 = 11". She has raised, and the other
   two have withdrawn, which leaves "Pot 5 · Stake 2".
2. **Work out your mask.** The Contessa rarely bluffs, and she isn't afraid of you. Switch on
   "Whisper me the odds for 2 chips". It gives the jade 2 a chance of 52%, and the azure 9, which
   alone would beat her, 1%.
3. **Wager.** Press W to withdraw, which ends the betting.
4. **Name your mask.** Click the jade 2 to try it on, and press M to stake 4 chips on it.
5. **See the showdown.** "Contessa takes 5 chips unopposed", but "You wore the jade 2, just as you
   guessed!" So "You and Harlequin take 7 each from the dish of 14." From left to right, the purses
   hold 120, 123, 122 and 115.
6. **Watch the replay.** At "1 of 4", it says "Contessa reckoned the chance of winning at 67%." In
   your own bubble, her raise lifts the jade 2 from 17% to 54%. Press N for the next dance.

test/readme_example.py plays this dance, and checks its words and figures against the page.

## The rules

Everyone starts with 120 chips, and the richest after seven dances wins the night.

**The masks** are ruby 1, 4 and 7, jade 2, 5 and 8, and azure 3, 6 and 9. A mask scores its number,
plus 4 if another guest wears its color, even one who has withdrawn. Try one on to make it your
guess, and to see the scores that it would give.

**The betting** begins with 1 chip from everyone. In turn, raise (R) to double the stake, up to 16,
stay (S) to match it, or withdraw (W). It ends when one guest is left, or when all who are left have
matched the stake and have either spoken twice or reached 16.

**The naming** comes next, with the masks still on and the pot still on the table. Every guest,
withdrawn or not, makes one secret and final choice. Name (M) stakes 4 chips on the mask that you're
trying on. Pass (X) is free, and leaves it as your guess, for pride.

**The showdown** comes as soon as you have chosen. The best score still in takes the pot, and a tie
splits it.

**The silver dish** takes what namings and whispers cost. Those who named rightly take equal whole
shares of all that's in it, and the rest stays for the next dance. After the seventh dance's shares,
what's left is split among all four. In that split and in a tied pot, odd chips go one each to those
furthest to the right.

**The whisper** gives you the odds of each mask. It's off as each dance begins, and switching it on
moves 2 chips from your purse to the dish. You can do that on anyone's turn or at the naming, even
once you have withdrawn, and then hide and show the odds for free. The rivals never buy one, and
take no notice of yours.

**Nobody may spend chips that a wager may need.** After paying for a naming or a whisper, a purse
must hold 16 for each dance to come, and while its owner is still betting, enough to match a stake
of 16. This dance's pot doesn't count, even for a guest who is left alone with it. The page says if
you're short, and you may be able to buy the whisper once your stake is final. If it's for sale, and
you could afford to name without it but not with it, the switch warns you and still sells it. It
says "may" while you're betting, when it counts your stake as 16, and "will" once the stake is
final.

**The replay** plays by itself, or you can step through it with the arrow keys, the slider or the
chart. Your own bubble shows what you could have worked out. In a "chance of winning", a tie counts
as half. Once the next dance has begun, an earlier replay can't be reopened.

### How the rivals think

Each has a temperament, known to all, that turns a chance of winning into odds of raising, staying
or withdrawing. They assume one fixed, rather loose temperament for you, however you really play. A
guest weighs each mask that she can't see by how likely the others' wagers would have been if she
wore it, allowing for what they had learned in turn. site/src/evidence.stet explains how one table
does that to any depth.

The Doctor always names his likeliest mask. The Contessa names hers if its chance is at least 60%.
Harlequin names the highest number to which he gives at least 10%. Each goes by their belief after
the last wager, which is kept in hundredths of a percent. Of equally likely masks, the lower number
counts as likelier.

## What is proved

The brief's three rules are proved. The files that hold the claims are in parentheses.

- **No guest's decision uses their own mask.** Swap it for any other, and with the same wagers and
  the same roll of the dice, they believe the same and decide the same (`minds`).
- **A mask that a guest can see has zero chance in their beliefs.** Every other mask keeps some
  chance, none is ever certain, and the chances add up to 100%, to within 0.09% (`belief`, `minds`).
- **Chips paid out equal chips wagered, exactly.** The purses, the pot and the dish always hold 480
  between them, and no purse goes below zero or is ever short of a wager. A guest's gains and
  losses, dance by dance, add up to all that they have won or lost (`dance`, `ball`, `outlook`).

So are these.

- The scores, the betting, the payouts, the dish, the rivals' namings and the night's winner follow
  the rules above. So do who may name, and the whisper's price, sale and warning (`masks`,
  `betting`, `showdown`, `dish`, `dance`, `budget`, `ball`, `naming_style`, `outlook`).
- Nobody wagers out of turn or after withdrawing, and all who contest the pot have paid the same. A
  right naming never loses chips, the whisper is paid for at most once in a dance, and the dish ends
  the night empty (`betting`, `dish`, `ball`).
- Each ball and each next dance gets one fresh deal of four different masks, and all 3,024 deals are
  equally likely. No mask changes during a dance, and nothing in it changes after its naming
  (`host`, `game`, `ball`).
- Given the same wagers, what the page is told before the showdown is the same whichever mask you
  wear, even once you have withdrawn. It's told the other three masks, each on the right face
  (`outlook`, `game`).
- A rival wagers by one fair roll, at the odds that her temperament gives to her belief, and never
  makes a wager that the rules would refuse (`minds`, `temperament`, `host`, `game`).
- Nobody's right to name, and no rival's naming, depends on their own mask or on another's choice in
  that dance. No rival names a mask that she can see (`host`, `naming_style`).
- Your wager and your naming are made as you chose them, and no wager changes your guess. Trying on
  a mask that you might be wearing puts it on or takes it off, and changes nothing else (`game`,
  `host`).
- The whisper gives odds just if you've paid, worked out as a rival's belief is. It sways nobody in
  its own dance, though its chips may let a rival afford a later naming (`outlook`, `host`).
- If a whisper costs you its dance's naming, however the betting goes on, the page was told to warn
  you. If it was told "will", the naming is lost (`ball`).
- Each step of the replay holds the very beliefs that the guests had at that moment (`replay`).
- What's sent to be saved has every dance's masks, wagers, guess, whisper and namings, unless the
  tab has found a different ball in the storage, and sends that back. Whatever is read back keeps
  the rules of the chips, the betting and who may name or buy. Once this release has a save that can
  be read, an earlier release's is neither shown nor saved (`saved`, `save_slot`).
- A tab rolls for a rival only if, as her pause began, it took itself to be the tab that rolls
  (`rivals`, `dice`).

The compiler also checks which files may do what (`app`, package.stet). Only `save_slot` and `dice`
use the browser's storage, and only `game` gets the ball from it, so no view can see your mask.
Apart from reading a save back, only `host` deals, wagers or names, and only `game` buys a whisper.
Beliefs are worked out from the wagers only for the whisper, a rival's choice or the replay.
`rivals` times their pauses, and can't see your mask either.

The proofs are about one tab, and don't rule out an error or a hang. They take Stet's `Random` to be
fair, and those about the page's state rely on Stet's experimental model of a page. No proof stops a
change to `game` or `save_slot` from telling the page something more, or from giving your mask away
by how long it waits.

## What is only tested

- **All that the page draws, and what each button and key asks for,** is only tested. That includes
  the whisper's warning, that only its switch buys it, that no odds show unpaid, and which step of
  the replay is on show.
- **That nothing on the page gives your mask away** is tested in each mask, at every stake of all
  seven dances. That covers the text, and the rivals' pauses. Styles and the whole document are
  compared at a few moments.
- **Writing the save and reading it back** are only tested. The page does both after every change,
  so each rule about what lasts rests on that. Saves that are written out by hand pin all three
  versions of the format.
- **The sizes of the chances** are compared with a slow model, and with figures that were worked out
  separately. The chance of winning, that a temperament's odds add up to one, and that reading the
  wagers wins more than ignoring them are only tested too.
- **That the betting ends, and rewinds to what it was,** is tried for every sequence of wagers. The
  guests' reasoning and the replay rely on it. That the page takes each rival's turn is tested as
  well.
- **What the fine print says of clicks, layout, tabs and crashes** is only tested, in a sample of
  window sizes. The scripts in test/ use real windows, kill the browser, slow its disk and enlarge
  its text, with the fonts of the machine at hand.

## The fine print

### The figures

- At the showdown, the figure beside a naming is its share less its 4 chips. The dish's last split
  and your whisper are told apart from it, and the standings include all three.
- Before the replay's last step, the table shows the purses and the dish as they were during the
  betting, with a whisper counted as paid before the first wager. The replay itself is free.
- A whisper isn't part of the pot or the stake, and buying it in the tab that rolls doesn't put off
  a rival's wager. Hiding its odds isn't saved, so a reload or another tab shows them.

### Late clicks and small windows

- The naming's buttons appear where the wagers were, and the showdown where the masks were. So for
  the first second of each, Name, Pass, the whisper's switch, the chart and the button that goes on
  take no clicks or taps. The game's keys work at once, and a page that opens there isn't held up.
- The replay's controls and the masthead's wait out the showdown's first second only if the page has
  scrolled in it. On a phone, the replay's can lie over the foot of where a mask stood, so a late
  tap may step or pause it.
- Each showdown comes with the page at its top, even after a reload or a choice in another tab.
  Until the next dance, only you scroll it, and no step of the replay moves its controls, the table
  or the panels.
- In a window up to 1080 px wide, "Next dance" stays at the top beside the masthead, and covers
  nothing.
- At 360×640, the naming shows all nine masks in two rows, both buttons and any warning with no
  scrolling. A line beside the dish then says how your naming went, and stays in view with the
  replay's controls and four bubbles.
- With the browser's font size at up to 24 px, nothing is cut off, covered or too small to use, and
  the page never scrolls sideways. On a phone, the place cards then take two rows and the wagers
  three, so you may have to scroll.

### The save

- The ball is saved in the browser after every change, and a naming's four choices are saved
  together. The save is plain text, and includes your mask. If you read or edit it, you cheat only
  yourself.
- If the browser crashes, only the last two seconds of play may be lost, a naming included. The page
  stays blank while it reads the disk. If IndexedDB is refused or full, or takes over ten seconds to
  answer, the page opens without it, and a crash can undo about a minute with no warning. A power
  cut hasn't been tried.
- If the browser won't save, the page says so and the game goes on. A reload then goes back to the
  last save, even if that was before a naming.
- A broken save gives the invitation, and joining writes over it. One that can't be read at all is
  first copied to the key "ball.unread", but one that reads and breaks the rules leaves no copy. So
  every save that honest play has written must still open, whatever is changed in the program.
- Several tabs show the same ball. The one that was last opened or played in rolls for the rivals,
  and if it's closed, another takes over after three seconds. A tab that finds a newer ball in the
  save drops its own change, and shows that ball.
- The storage has no lock. If you change the ball in a tab that isn't rolling, within about 50
  milliseconds of a rival's wager, one of the two is lost, and that may be a whisper. The time is
  longer on a slower device.
- In a save from before there were namings, a dance whose betting had ended has none, and an
  unfinished one gets one. A save from before the whisper had a price opens with none bought.
- Earlier releases saved in another place, where a crash can undo a minute's play. The page follows
  that save until it first saves a change itself. After that, a tab that's still open from an
  earlier release plays on with a copy of its own, perhaps with no warning or with a free whisper.
  That play is gone at a reload, and can't undo anything.

## The code

    stet run --watch    # serves the page, and rebuilds it as you edit
    stet test           # runs the tests, and with --scripts those in test/, which need Python 3.10
    stet prove          # proves the claims
    stet release        # writes the site to site/dist

The files are in site/src, but for the last row's. Most tests lie beside their subject, in a .tests
file of its name.

| Part | Files |
|-|-|
| The rules | `masks`, `betting`, `showdown`, `dish`, `budget`, `dance`, `ball`, `saved` |
| The reasoning | `belief`, `temperament`, `evidence`, `naming_style`, `minds` |
| Dealing, and rolling and naming for the rivals | `host` |
| What to show, as plain values | `outlook`, `scene`, `replay`, `words`, `cast` |
| The ball in play, its save, and which tab rolls | `game`, `save_slot`, `dice` |
| The page's other state | `rivals`, `playback`, `commands`, `late_clicks` |
| The views | `app`, and the other .stet files |
| Tests that cut across files | old_saves.tests, tabs.tests, scrolling.tests, whisper.tests, whisper_warning.tests |
| The tests' helpers | helpers.tests for the rules, and visits.tests and pointers.tests for the page |
| The scripts' helpers, in test/ | chromium.py drives the browser, player.py plays the page, and saves.py writes saves |

The page uses Stet's look, dialogs, tooltips, shortcuts, icons and data table. The charts are drawn
by hand, since this copy of Stet has no part for them.
