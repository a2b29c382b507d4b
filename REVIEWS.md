# Reviews

## 2027-01-08, at c936a3b (a second look at the paid whisper)

**No bug was found.** One gap and two flaws in the look are listed below for the owner to decide. The four
gaps in the review before this one weren't tried again, and no code has changed since.

### What was tried

All of it was on the built page, in Chromium, and on what that review left out.

- Quitting the browser and killing it, and then opening it again on the same profile.
- About 1,500 random actions, nearly all by keyboard, in two windows at once, with reloads, and with one
  window frozen and woken about 150 times. No saved wager, whisper or naming was lost or changed. Before each
  showdown, the chips came to 480 in both windows, and no odds showed unpaid.
- Going Back to a page that has to load again, in case the browser put the switch back on and bought a whisper.
- Where the dialogs' buttons lie, at 25 sizes in all seven dances. "Leave" is never under "Start a new ball".
  "Close" and "Back to the ball" often lie over a wager, but in the six cases tried, a double click or tap
  didn't reach it. Also a held Enter, keys behind the dialogs, and keys on the switch and the slider.
- 420 steps of 40 replays, at four sizes. Who gains or loses "the most heart" always agreed with the bubbles.
  Also clicks on the chart's signs, and naming on a phone that's scrolled down.
- Six other languages in the browser, forced colors, larger text, a phone on its side, and the site in a subfolder.

### For the owner to decide

1. **If the browser crashes or is killed, play can be undone with no warning, a naming included.** Pass at a
   naming, read "You wore the jade 2", and kill the browser 2 s later. It opens again at that same naming,
   where you can now name the 2. A kill after 10 s lost nothing, nor did quitting at once. In longer play it
   can lose more: a kill after 100 s went back 42 s, from the end of the night to the fifth dance. This is
   how the browser keeps its storage (`stet doc storage.slot` warns of up to a minute), and the tickets speak
   only of reloads and tabs. But README.md says "saved in the browser after every change", and doesn't give
   this limit. Is it acceptable?
2. **On a phone, the replay's controls move out from under your finger.** You wear the 2, the Contessa the 7,
   Harlequin the 4 and the Doctor the 6. At 360×640, play four raises and three stays, and name the 2. At the
   showdown, tap "Next wager". It drops 203 px (179 px at 390×800), as Pause does when the replay starts by
   itself. Tap the middle of it there, and keep tapping that spot. The replay stops at "2 of 7", since the
   button has dropped another 33 px. At that size, it moved by over half its height between steps in 14 of
   the 40 replays. Nothing is lost.
3. **Larger text cuts off the wagers on a phone.** At 360×640, set the browser's font size to 24 px in place of
   16. After three raises, about half of Withdraw and all of "Stake 8" are past the table's edge, and the page
   doesn't scroll sideways. At 20 px, it loses only 4 px.

## 2027-01-08, at 2289896 (the paid whisper)

**No bug was found.** Four known gaps are listed below for the owner to decide.

### What was tried

All of it was on the built page, in Chromium. Figures are in the order You, Contessa, Harlequin, Doctor.

- 45 whole balls (315 dances), by mouse at 1280×800 and by touch at 360×640, with whispers, namings and
  reloads at random. A separate model agreed with every purse, dish, rival's naming, whispered chance,
  thought bubble and row of the standings. On the phone, the nine masks and your naming stayed in view.
- The whisper ticket's cases, and the whole document in each of your six masks, with and without a whisper.
- Saves that were cut short, impossible, or from another version. Storage that was full or forbidden.
  Tabs left open from the last two releases. Leaving the tab that rolls. Going Back to an earlier dance.
- Double clicks on the dialogs' closing buttons at nine sizes, and keys with Ctrl, Alt or Caps Lock.
- The longest ball, of seven dances with 20 wagers each. Its last showdown took 0.2 s to draw.

### For the owner to decide

In the first three, you wear the 2, the Contessa the 7, Harlequin the 4 and the Doctor the 6.

1. **Buying the whisper can cost you the naming that you bought it for, and the switch doesn't warn.**
   Play four raises and three stays, and name the 5. Play the same wagers in the second dance. You have
   84, and Name offers "the jade 2, pay 4". Buy the whisper, and the page says "You can only pass". The 2
   chips are gone, and the odds can no longer win any. Only the end of "How to play" warns of this.
   Should the switch say so first?
2. **The whisper can be refused while you hold plenty of chips,** though the ticket sells it at any time.
   Play those two dances with no whisper, and name the 5 in both. In the third you have 79, and the switch
   says "You must keep 79 for the wagers to come", and sells nothing. README.md gives this rule, which
   keeps a purse from going below zero. Is it the rule that you want?
3. **A tab left open from an earlier release plays on without saving.** Stop after three raises in the old
   tab, buy the whisper in a new one, and then stay in the old one. It goes on with its own copy of the
   dance, and only then says that it couldn't save. The real save is unharmed. But until it's reloaded,
   that tab has the same masks, and a whisper that's still free.
4. **The race between two tabs is wider than the "few milliseconds" that was accepted.** It lasts as long
   as the rival takes to work out her wager, which was about 10 ms after one wager, and 40 to 60 ms after
   17. With 17 made, a whisper that was bought in the other window 25 ms before her wager was saved, and
   one bought 50 ms before, were both undone. A slower device should widen it further.
