# The Mask You Wear

A wagering game at a masked ball. You see everyone's mask but your own, and have to read yours from
how the others bet. Your three rivals are reading theirs in the same way, so they can be bluffed.
When the betting ends, anyone may stake chips on naming their own mask. After each showdown, a replay
in thought bubbles shows how every wager moved every guest's guess.

It's a page of HTML and SVG, written in Stet. Stet's pages are experimental, and this one has been
tried only in Chromium. Running it needs Node 22.15 or later.

    stet run --watch    # serves it at http://127.0.0.1:8080
    stet test           # runs the tests, and with --scripts those in test/, which need Python 3.10
    stet prove          # proves the claims
    stet release        # writes the site to site/dist

## How to play

- There are nine masks: ruby 1, 4 and 7, jade 2, 5 and 8, and azure 3, 6 and 9. A mask scores its
  number, plus 4 if another guest wears its color, even one who has withdrawn.
- Everyone stakes 1 chip. In turn, **raise** (R) to double the stake, up to 16, **stay** (S) to match
  it, or **withdraw** (W).
- The betting ends when one guest is left, or when all who are left have matched the stake and have
  either spoken twice or reached 16. The naming follows, and then the showdown, where the best score
  among them takes the pot. A tie splits it, and an odd chip goes to the winner further to the right.
- Try on a mask to see the scores that it would give, and to make it your guess. "Whisper me the odds"
  does the reasoning for you, at a price.
- Each showdown comes with the page at its top, even after a reload or a choice in another tab. From
  then until the next dance, only you scroll it.
- The showdown appears where the masks were. So for its first second, the chart and the button that
  goes on ("Next dance" or "See who won the night") take no clicks or taps. The N key goes on at once.
- The replay's controls and the masthead's wait out that second only if the page has scrolled in it. On a
  phone, the replay's can lie over the foot of where a mask stood, so a late tap may step or pause it.
- Step through the replay with the arrow keys, the slider or the chart. Your own bubble shows what you
  could have worked out. In a "chance of winning", a tie counts as half. Once the next dance has
  begun, an earlier replay can't be reopened.
- The replay's buttons and slider keep their places from the showdown through every step.
- Everyone starts with 120 chips, and the richest after seven dances wins the night.

### The naming and the dish

- When the betting ends, the masks stay on and the pot stays on the table. Every guest, withdrawn or
  not, names the mask that they think they wear, for 4 chips, or passes for free. The choices are
  secret until the showdown, which comes as soon as you have chosen.
- **Name** (M) names the mask that you're trying on. **Pass** (X) leaves it as your guess, for pride.
  Either is final. For the naming's first second, the two buttons take no clicks or taps, since they
  stand where the wagers did. The keys work at once, and a page that opens at a naming isn't held up.
- The Doctor always names his likeliest mask. The Contessa names hers if its chance is at least 60%.
  Harlequin names the highest number to which he gives at least 10%. Each goes by their belief after
  the last wager, which is kept in hundredths of a percent. Of equally likely masks, the lower number
  counts as likelier.
- Nobody may name unless their purse, after paying, would hold 16 chips for each dance still to come.
  This dance's pot doesn't count, even for a guest who is left alone with it.
- The chips go into a silver dish. Those who named rightly take equal whole shares of all that's in
  it, and the rest stays for the next dance. After the seventh dance's shares, what's left is split
  among all four, with odd chips going one each to those furthest to the right.
- At the showdown, the figure beside a naming is its share less its 4 chips, and the last split is
  told apart from it. The standings include both. Before the replay's last step, the table shows the
  purses and the dish as they were during the betting.
- On a phone, a line beside the dish says how your own naming went, and stays through the replay.

### The whisper

- The whisper costs 2 chips for one dance, and every dance begins with it off. Switching it on buys it,
  in the betting or at the naming, on anyone's turn, and whether or not you have withdrawn. The rivals
  never buy one, and take no notice of yours.
- The chips go at once from your purse into the dish, and aren't part of the pot or the stake. So you
  have 2 fewer when it comes to affording a naming.
- Once it's bought, you can hide and show the odds for free. Hiding them isn't saved, so a reload or
  another tab shows them.
- **You can't buy it with chips that a wager may still need,** or a purse could go below zero. After
  paying, yours must hold 16 for each dance still to come, and while you're still betting, enough to
  match a stake of 16 in this one. As with a naming, the pot doesn't count. If you're short, the switch
  says so, and you may be able to buy it once you have withdrawn or the betting has ended.
- **The switch warns you if the whisper would cost you the naming,** and still sells it. That's just when
  it's for sale, and you could afford this dance's naming without it but not with it. While you're still
  betting, it counts your stake as 16, and says that this may happen. Once you have withdrawn or the
  betting has ended, it counts what you paid, and says that it will.
- Like Name and Pass, the switch takes no clicks or taps in the naming's first second.
- The showdown says that you paid for it, and the standings include it. The replay is free, and counts
  the whisper as paid before the first wager.

## The save

The ball is saved in the browser after every change.

- **If the browser crashes or is killed, all that was played two seconds or more before is there when it
  opens again.** Play from those last two seconds may be lost, a naming included. The page stays blank
  for the moment that it takes to read the disk, so that nothing can be played on an older ball.
- That needs the browser's IndexedDB. If it's refused or full, a crash can undo about a minute's play,
  with no warning. The same goes if it takes over ten seconds to answer, when the page opens without it.
  A power cut hasn't been tried.
- The save is plain text, and includes your mask. If you read or edit it, you cheat only yourself.
- A save that breaks the rules gives the invitation, and joining writes over it with no copy. So every
  save that honest play has written must still open, whatever is changed in the program.
- In a save from before there were namings, a dance whose betting had ended has none, and costs
  nothing more. An unfinished one gets a naming.
- A save from before the whisper had a price opens with none bought. A tab that's been left open
  since then keeps its free whisper until it's reloaded.
- Earlier releases saved the ball in another place, where a crash can undo a minute's play. The page
  opens that save, and follows it, until it first saves a change itself. After that, a tab that's been left
  open from any of them plays on with a copy of its own, perhaps with no warning. What's played there
  is gone when it's reloaded, and can't undo anything.
- The rivals choose at the moment that you do, and all four choices are saved together.
- If the browser won't save, the page says so and the game goes on. A reload then goes back to the
  last save, even if that was before a naming.
- Several tabs show the same ball. The one that was last opened or played in rolls for the rivals, and
  if it's closed, another takes over after three seconds. A tab that finds a newer ball in the save
  drops its own change and shows that ball.
- A browser has no lock on this storage. If you change the ball in a tab that isn't the one rolling,
  within about 50 milliseconds of a rival's wager, one of the two is lost. That may be a whisper. The
  time is what she takes to work her wager out, so it's longer on a slower device.

## How the guests think

Each guest has a temperament, known to all, that turns a chance of winning into odds of raising,
staying or withdrawing. The rivals assume one fixed, rather loose temperament for you, however you
really play. A guest weighs each mask that she can't see by how likely the others' wagers would have
been if she wore it, allowing for what they had learned in turn. `site/src/evidence.stet` explains how
one table does that to any depth.

## The rules that it keeps

### Proved

The first three rules are the brief's. The files that hold each rule's claims are in parentheses.
"Where the proofs stop", below, applies to all of them.

- **No guest's decision uses their own mask.** Swap it for any other, and with the same wagers and the
  same roll of the dice, they believe the same and decide the same (`minds`). On a rival's turn, the
  dice are rolled once, and she wagers just what she decides on that roll (`host`, `game`).
- **A mask that a guest can see has zero chance in their beliefs.** Every other mask keeps some chance,
  none is ever certain, and the chances add up to 100%, to within 0.09% (`belief`, `minds`). That they
  are the right chances for the wagers is only tested.
- **Chips paid out equal chips wagered, exactly.** The pot goes only to the best score still in. Tied
  winners share it equally, and odd chips go to those further to the right. The purses, the pot and the
  dish always hold 480 chips between them, no purse goes below zero, and the night goes to the richest
  (`dance`, `ball`, `outlook`).

The masks and the wagers:

- Each new ball and each next dance gets one fresh deal, and all 3,024 deals are equally likely. No two
  guests wear the same mask, and none changes during a dance (`host`, `game`, `masks`, `ball`).
- The masks have the colors and scores given in "How to play", and win, tie or lose by those scores
  (`masks`, `showdown`).
- Given the same wagers, what the page is told before the showdown is the same whichever mask you wear,
  even once you have withdrawn. It's told the other three masks, each on the right face (`outlook`, `game`).
- A raise doubles the stake, up to 16, and a stay matches it. A guest who withdraws pays no more, and
  never speaks again in that dance. The turn goes round those who are in, and nobody wagers out of turn.
  The betting ends just when "How to play" says, and all who contest the pot have paid the same (`betting`).
- A rival picks her wager by a fair roll, at the odds that her own temperament gives to her own belief.
  It's never one that the rules would refuse (`minds`, `temperament`, `host`).
- Your wager is made as you chose it, and no wager changes your guess. Trying on a mask that you might be
  wearing makes it your guess, or takes it off, and changes nothing else (`game`, `host`).
- Each step of the replay holds the very beliefs that the guests had at that moment (`replay`).

The naming and the dish:

- Given the same wagers, nobody's right to name, and no rival's naming, depends on their own mask or on
  another's choice in that dance. A guest may name just if they can afford it without the pot (`host`,
  `ball`).
- Each rival who can afford it names as "How to play" says, and never a mask that she can see. If you
  name, it's the mask that you're trying on (`naming_style`, `host`, `game`).
- Nobody names before the betting is over. Once the choices are made, nothing about that dance changes
  (`ball`).
- The dish is shared as "How to play" says, and ends the night empty. A pass is free, a wrong naming
  loses 4, and a right one loses nothing (`dish`, `dance`, `ball`).
- A guest's gains and losses, dance by dance, add up to all that they have won or lost (`outlook`).

The whisper:

- You pay for it at most once in a dance, and it's off in each new one. It's sold just when "How to play"
  says, and moves 2 chips from your purse to the dish, and no others (`ball`, `dance`, `game`).
- Whatever you've bought, whoever's turn it is can pay for any wager, and still have 16 for each dance to
  come (`ball`).
- The page is told to warn just when "How to play" says, and the same in any mask. If a whisper costs you
  its dance's naming, however the betting goes on, it was told to warn when you bought it. If it was told
  "will", the naming is lost (`ball`, `outlook`). That the switch shows the warning is only tested.
- It gives odds just if you've paid. They are worked out from what you can see, just as a rival's belief
  is (`outlook`). That the page shows no odds in any other way before the showdown is only tested.
- It sways nobody in the dance that it's bought for. Everyone believes the same, and a rival makes the
  same wager on the same roll, and the same naming (`host`). Its 2 chips may go to a rival by way of the
  dish, and so let her afford a naming in a later dance.

The save:

- What's sent to be saved has every dance's masks, wagers, guess, whisper and namings, in order (`saved`).
  If a tab has found a different ball in the storage, it sends that one back unchanged instead (`game`).
- While the page has a save of its own, an earlier release's is neither shown nor sent to be saved (`game`).
- A tab rolls for a rival only if, as her pause began, it took itself to be the tab that rolls (`rivals`).

The compiler also checks which files may do what (`app`, package.stet). Apart from reading a save back,
only `host` deals, wagers or names, and only `game` buys a whisper. Only `game` uses the browser's
storage. Beliefs are worked out from the wagers only for the whisper, a rival's choice or the replay. The
rivals' pauses are timed in `rivals`, which is told no more than the rest of the page.

### Where the proofs stop

- **Writing the save and reading it back are only tested.** The page does both after every change, and not
  just at a reload. So each rule about what lasts rests on that: a whisper stays paid for, a naming
  stands, and the masks stay the same. Whatever is read back is proved to keep the rules of the chips,
  the betting, and who may name or buy a whisper.
- **What the page draws is only tested, and so is what each button and key asks for.** That includes which
  step of the replay is in the bubbles, and that only the whisper's switch buys a whisper.
- **The proofs are about one tab.** That a tab notices another's newer ball is only tested, and "The save"
  says what can be lost between two.
- `game` holds the whole ball, your mask included. No proof stops a change to it from telling the page
  something more, or from giving a mask away by how long it waits.
- The proofs say what's true once the code has answered. They don't rule out an error or a hang.
- A fair deal and a fair roll take Stet's `Random` to be fair. The claims in `game` rely on Stet's
  experimental model of how a page runs.

### Only tested

- That nothing on the page depends on your mask before the showdown. The text is compared in each mask
  that you might wear, at every stake of all seven dances, on each guest's turn, with you in and out,
  and at the naming that follows each stake. The styles are compared at two moments, and
  test/hidden_mask.py compares the built page's whole document at seven.
- That the page takes each rival's turn, after a pause that's the same in any mask. It's timed at every
  stake of all seven dances, with you in and out, and each guest in each mask. Her wagers and the deals
  are sampled on the page too.
- That a click or tap where a mask stood does nothing in the showdown's first second. All nine places
  are pressed in the middle, in Chromium, in windows of eight sizes, in the first dance and the last.
- That a click or tap on Name or Pass, or where a wager stood, does nothing in the naming's first
  second. It's tried in Chromium, in windows of three sizes. The whisper's switch is tried in two.
- That no odds show until you've paid, that hiding them is free, and that buying them in the tab that
  rolls doesn't put off a rival's wager.
- That with several tabs, each rival wagers once, the dance goes on, your first choice at a naming
  stands, a whisper is paid for once, and newer play isn't saved over. test/several_windows.py tries
  the first four in three real windows.
- That a reload loses no deal, wager, guess, whisper or naming. The page's save is read after each
  change, from every stake of all seven dances. A save comes back as it was for every way of betting in
  the first dance, and at every moment of randomly played balls. Saves that are written out by hand pin
  the format, in each of its three versions.
- That play outlasts a crash. test/killed_browser.py kills Chromium two seconds after each kind of change.
  test/slow_disk.py has the disk answer late or never, and plays on as soon as anything is drawn.
- The sizes of the chances. They're compared with a slow recursive model, and with figures for one
  wager that were worked out separately. So the chance of winning that comes from them is only tested
  too, as is that a temperament's odds add up to one.
- That the betting ends, and that rewinding gives it as it was, which the guests' reasoning and the
  replay rely on. Both are tried for every sequence of wagers from every opener.
- That reading the wagers wins more than ignoring them, over 120 seeded dances.
- That in a window up to 1080 px wide, "Next dance" covers nothing and stays in reach. It stands beside
  the masthead, and stays at the top of the window while the page scrolls under it.
- That at 360×640 the naming shows all nine masks and both buttons, and any warning about the whisper, with
  no scrolling. On a phone, the masks close up into two rows for it. The showdown tells how your naming
  went with no scrolling too.
- That the page goes to its top however a showdown comes, and then stays where you put it.
- That no step of a replay moves its controls, the table or the panels, in windows of twelve sizes from
  360×640 up. On a phone with text of the usual size, the controls are in view together with the four bubbles.
- That with the browser's font size at up to 24 px, no word or control is cut off, covered or too small to
  use, and the page never scrolls sideways. test/larger_text.py measures each kind of screen, in eight
  pairings of a window and a font size, with the fonts of the machine that runs it. On a phone with larger
  text, the place cards take two rows and the wagers three, and you may have to scroll down for them.
- All else that the page draws, including the figures in the bubbles and on the table.

## The code

It's all in `site/src`, but for the test scripts in test/.

| Part | Files |
|-|-|
| The rules | `masks`, `betting`, `showdown`, `dish`, `dance`, `ball`, `saved` |
| The reasoning | `belief`, `temperament`, `evidence`, `naming_style`, `minds` |
| Dealing, and rolling and naming for the rivals | `host` |
| What to show, as plain values | `outlook`, `scene`, `replay`, `words`, `cast` |
| The page's state | `game`, `rivals`, `playback`, `late_clicks`, `commands` |
| The views | `app`, and the rest |

The page uses Stet's look, dialogs, tooltips, shortcuts, icons and data table. The charts are drawn by
hand, since this copy of Stet has no part for them.
