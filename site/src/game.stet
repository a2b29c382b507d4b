// The ball that's being played, which is saved after every change.
import json
import storage
import ./ball { Ball }
import ./betting { Wager }
import ./dance { Dance, player }
import ./dice
import ./host { Choice }
import ./masks { Mask }
import ./outlook { Outlook }
import ./saved { SavedBall }

pub type Phase = invitation | betting | naming | unmasked

const save_key = "ball"

// Only this area outlasts a crash.
live slot = storage.slot(save_key, SavedBall {}, area: :unsent)

// Earlier releases saved here, and their tabs still may. It counts only until this one has saved,
// even if that save can no longer be read.
live earlier_slot = storage.slot(save_key, SavedBall {})
var save_at_opening = Storage.get(:unsent, save_key)

live saved_ball = @slot.found
  else if @save_at_opening is none { @earlier_slot.value } else { SavedBall {} }

// What a crash has taken comes back a moment after the page opens, unless it's saved over first. So
// nothing is shown or played until then.
pub var is_loading = true

task wait_for_the_save {
  // There's no such file, but the answer waits its turn behind what's being put back.
  _ = await Storage.get_file(save_key)
  @is_loading = false
}

// A browser whose disk never answers mustn't leave the page blank.
task give_up_waiting {
  run while @is_loading

  await sleep(10s)
  @is_loading = false
}

// This one stands in until there's a ball to restore.
var unsaved_ball = host.new_ball()

live restored = @saved_ball.restore()

// The ball holds the player's mask, so it stays in this file, and the views get only the outlook.
live ball = @restored else @unsaved_ball
pub live outlook = Outlook(@ball)

pub live phase: Phase = if @restored is none {
  :invitation
} else if @outlook.unmasked is not none {
  :unmasked
} else if @outlook.betting.is_over() {
  :naming
} else {
  :betting
}

// So all that's proved of an Outlook is true of what the page shows. Nothing calls this, which
// would be a `proof fn` if one could name a live value.
pub fn the_views_get_just_the_outlook() {
  claim @saved_ball
    == (@slot.found else if @save_at_opening is none { @earlier_slot.value } else { SavedBall {} })
  claim @ball == (@saved_ball.restore() else @unsaved_ball)
  claim @outlook == Outlook(@ball)
  claim (@phase == :invitation) == (@saved_ball.restore() is none)
  claim @phase == :invitation or (@phase == :naming) == @ball.dance.is_at_naming()
  claim @phase == :invitation or (@phase == :unmasked) == @ball.dance.is_over()
}

// Catching up drops a rival's wager, so she has to make it again, even if the betting is the same.
pub var times_caught_up = 0

// The host is asked once, about the ball as it stands, and the answer is what's saved.
pub fn take_rival_turn() {
  claim host.wager_for_rival.calls.size == 1
  claim before host.wager_for_rival(given) { given == old @ball }
  claim before save(saved) {
    any host.wager_for_rival(played) returned true { saved == played }
  }

  claim not host.wager_for_rival returned true or save called

  var changed = copy @ball
  if host.wager_for_rival(edit changed) { save(changed) }
}

pub fn begin() {
  claim before save(saved) { saved == old @ball }
  claim save called
  claim host.new_ball.calls.size == 1
  claim last host.new_ball returned fresh and @unsaved_ball == fresh

  save(@ball)

  // If the save is ever lost, the next invitation mustn't offer masks that have come off already.
  @unsaved_ball = host.new_ball()
}

pub fn start_over() {
  claim host.new_ball.calls.size == 1
  claim before save(saved) { host.new_ball returned saved }
  claim save called

  save(host.new_ball())
}

pub fn wager(choice: Wager) {
  claim host.wager_for_player.calls.size == 1
  claim before host.wager_for_player(given, asked) { given == old @ball and asked == choice }
  claim before save(saved) {
    any host.wager_for_player(played, _) returned true { saved == played }
  }

  claim not host.wager_for_player returned true or save called

  var changed = copy @ball
  if host.wager_for_player(edit changed, choice) { save(changed) }
}

// Choosing the same mask again takes it off.
pub fn try_on(mask: Mask) {
  claim before save(saved) {
    saved.past == old @ball.past
      and saved.dance == Dance { ..old @ball.dance, guess: saved.dance.guess }
  }

  claim before save(saved) {
    is_allowed =
      not old @ball.dance.is_over() and not old @ball.dance.deal.sight(player).rules_out(mask)
    if is_allowed {
      saved.dance.guess == if old @ball.dance.guess == mask { none } else { some(mask) }
    }
  }

  claim save called

  var changed = copy @ball
  changed.set_guess(if @outlook.guess == mask { none } else { mask })
  save(changed)
}

pub fn buy_whisper() {
  claim before save(saved) {
    saved.past == old @ball.past and saved.dance == Dance { ..old @ball.dance, has_whisper: true }
  }

  claim save called == old @ball.can_buy_whisper()

  var changed = copy @ball
  if changed.buy_whisper() { save(changed) }
}

pub fn choose(choice: Choice) {
  claim host.hold_naming.calls.size == 1
  claim before host.hold_naming(given, asked) { given == old @ball and asked == choice }
  claim before save(saved) {
    any host.hold_naming(named, _) returned true { saved == named }
  }

  claim not host.hold_naming returned true or save called

  var changed = copy @ball
  if host.hold_naming(edit changed, choice) { save(changed) }
}

pub fn next_dance() {
  claim host.deal_next_dance.calls.size == 1
  claim before host.deal_next_dance(given) { given == old @ball }
  claim before save(saved) {
    any host.deal_next_dance(dealt) returned true { saved == dealt }
  }

  claim not host.deal_next_dance returned true or save called

  var changed = copy @ball
  if host.deal_next_dance(edit changed) { save(changed) }
}

// If another tab has played on unheard, its ball stands, and this tab catches up with it.
// `slot.change` would do that too, but no claim above can be proved of a function that calls it.
fn save(changed: Ball) {
  // What's stored is the whole ball, as it was handed over, or else just what another tab stored.
  claim missed_save.calls.size == 1
  claim store.calls.size == 1
  claim before store(stored) {
    any missed_save() returned newer { stored == (newer else SavedBall.from(changed)) }
  }

  dice.bring_here()
  if missed_save() is some(newer) {
    store(newer)
    @times_caught_up += 1
  } else {
    store(SavedBall.from(changed))
  }
}

// A claim doesn't see what a slot writes, so it asks about the calls of this instead.
fn store(whole: SavedBall) { @slot.set(whole) }

fn missed_save() -> SavedBall? {
  claim if result is some(newer) {
    newer != @saved_ball
      and last Storage.get(_, save_key) returned some(text)
      and json.try_decode<SavedBall>(text) == newer
  }

  // An earlier release's tab can't undo what this one has saved.
  claim before Storage.get(area, _) {
    area == :unsent or (area == :local and Storage.get(:unsent, save_key) returned none)
  }

  // After a save that failed, it's the storage that is behind.
  if @slot.has_failed { return none }
  text = try (Storage.get(:unsent, save_key) else Storage.get(:local, save_key))
  stored = try json.try_decode<SavedBall>(text)
  if stored == @saved_ball { none } else { stored }
}
