# Reviews

## 2027-01-08, at 2289896 (the paid whisper)

**No bug was found.** Four known gaps are listed below for the owner to decide.

### What was tried

All of it was on the built page, in Chromium. Figures are in the order You, Contessa, Harlequin, Doctor.

- 45 whole balls (315 dances), by mouse at 1280×800 and by touch at 360×640, with whispers, namings and
  reloads at random. A separate model agreed with every purse, dish, rival's naming, whispered chance,
  thought bubble and row of the standings. On the phone, the nine masks and your naming stayed in view.
- The whisper ticket's cases, and the whole document in each of your six masks, with and without a whisper.
- Saves that were cut short, impossible, or from another version. Storage that was full or forbidden.
  Tabs left open from the last two releases. Leaving the tab that rolls. Going Back to an earlier dance.
- Double clicks on the dialogs' closing buttons at nine sizes, and keys with Ctrl, Alt or Caps Lock.
- The longest ball, of seven dances with 20 wagers each. Its last showdown took 0.2 s to draw.

### For the owner to decide

In the first three, you wear the 2, the Contessa the 7, Harlequin the 4 and the Doctor the 6.

1. **Buying the whisper can cost you the naming that you bought it for, and the switch doesn't warn.**
   Play four raises and three stays, and name the 5. Play the same wagers in the second dance. You have
   84, and Name offers "the jade 2, pay 4". Buy the whisper, and the page says "You can only pass". The 2
   chips are gone, and the odds can no longer win any. Only the end of "How to play" warns of this.
   Should the switch say so first?
2. **The whisper can be refused while you hold plenty of chips,** though the ticket sells it at any time.
   Play those two dances with no whisper, and name the 5 in both. In the third you have 79, and the switch
   says "You must keep 79 for the wagers to come", and sells nothing. README.md gives this rule, which
   keeps a purse from going below zero. Is it the rule that you want?
3. **A tab left open from an earlier release plays on without saving.** Stop after three raises in the old
   tab, buy the whisper in a new one, and then stay in the old one. It goes on with its own copy of the
   dance, and only then says that it couldn't save. The real save is unharmed. But until it's reloaded,
   that tab has the same masks, and a whisper that's still free.
4. **The race between two tabs is wider than the "few milliseconds" that was accepted.** It lasts as long
   as the rival takes to work out her wager, which was about 10 ms after one wager, and 40 to 60 ms after
   17. With 17 made, a whisper that was bought in the other window 25 ms before her wager was saved, and
   one bought 50 ms before, were both undone. A slower device should widen it further.
