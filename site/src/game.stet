// The ball that's being played, and the moves that change it. Each move ends by saving the whole
// ball, and what the page shows is read back from that save.
import ./ball { Ball }
import ./betting { Wager }
import ./dance { Dance, player }
import ./host { Choice }
import ./masks { Mask }
import ./outlook { Outlook }
import ./save_slot { save }

pub type Phase = invitation | betting | naming | unmasked

// The ball in the save, which is none until the player has joined one.
live joined: Ball? = save_slot.contents.restore()

// The ball that the invitation shows, and that joining saves.
var on_offer = host.new_ball()

// The ball holds the player's mask, so it stays in this file, and the views get only the outlook.
live ball = @joined else @on_offer
pub live outlook = Outlook(@ball)

pub live phase: Phase = if @joined is none {
  :invitation
} else if @outlook.unmasked is not none {
  :unmasked
} else if @outlook.betting.is_over() {
  :naming
} else {
  :betting
}

// So all that's proved of an Outlook is true of what the page shows. Nothing calls these two, which
// would be `proof fn`s if one could name a live value.
pub fn the_views_get_just_the_outlook() {
  claim @ball == (save_slot.contents.restore() else @on_offer)
  claim @outlook == Outlook(@ball)
}

pub fn the_phase_follows_the_ball() {
  claim (@phase == :invitation) == (save_slot.contents.restore() is none)
  claim @phase == :invitation or (@phase == :naming) == @ball.dance.is_at_naming()
  claim @phase == :invitation or (@phase == :unmasked) == @ball.dance.is_over()
}

// The host is asked once, about the ball as it stands, and the answer is what's saved.
pub fn take_rival_turn() {
  claim host.wager_for_rival.calls.size == 1
  claim before host.wager_for_rival(given) { given == old @ball }
  claim before save(saved) {
    any host.wager_for_rival(played) returned true { saved == played }
  }

  claim not host.wager_for_rival returned true or save called

  var changed = copy @ball
  if host.wager_for_rival(edit changed) { save(changed) }
}

pub fn begin() {
  claim before save(saved) { saved == old @ball }
  claim save called
  claim host.new_ball.calls.size == 1
  claim last host.new_ball returned fresh and @on_offer == fresh

  save(@ball)

  // If the save is ever lost, the next invitation mustn't offer masks that have come off already.
  @on_offer = host.new_ball()
}

pub fn start_over() {
  claim host.new_ball.calls.size == 1
  claim before save(saved) { host.new_ball returned saved }
  claim save called

  save(host.new_ball())
}

pub fn wager(choice: Wager) {
  claim host.wager_for_player.calls.size == 1
  claim before host.wager_for_player(given, asked) { given == old @ball and asked == choice }
  claim before save(saved) {
    any host.wager_for_player(played, _) returned true { saved == played }
  }

  claim not host.wager_for_player returned true or save called

  var changed = copy @ball
  if host.wager_for_player(edit changed, choice) { save(changed) }
}

// Choosing the same mask again takes it off.
pub fn try_on(mask: Mask) {
  claim before save(saved) {
    saved.past == old @ball.past
      and saved.dance == Dance { ..old @ball.dance, guess: saved.dance.guess }
  }

  claim before save(saved) {
    is_allowed =
      not old @ball.dance.is_over() and not old @ball.dance.deal.sight(player).rules_out(mask)
    if is_allowed {
      saved.dance.guess == if old @ball.dance.guess == mask { none } else { some(mask) }
    }
  }

  claim save called

  var changed = copy @ball
  changed.set_guess(if @outlook.guess == mask { none } else { mask })
  save(changed)
}

pub fn buy_whisper() {
  claim before save(saved) {
    saved.past == old @ball.past and saved.dance == Dance { ..old @ball.dance, has_whisper: true }
  }

  claim save called == old @ball.can_buy_whisper()

  var changed = copy @ball
  if changed.buy_whisper() { save(changed) }
}

pub fn choose(choice: Choice) {
  claim host.hold_naming.calls.size == 1
  claim before host.hold_naming(given, asked) { given == old @ball and asked == choice }
  claim before save(saved) {
    any host.hold_naming(named, _) returned true { saved == named }
  }

  claim not host.hold_naming returned true or save called

  var changed = copy @ball
  if host.hold_naming(edit changed, choice) { save(changed) }
}

pub fn next_dance() {
  claim host.deal_next_dance.calls.size == 1
  claim before host.deal_next_dance(given) { given == old @ball }
  claim before save(saved) {
    any host.deal_next_dance(dealt) returned true { saved == dealt }
  }

  claim not host.deal_next_dance returned true or save called

  var changed = copy @ball
  if host.deal_next_dance(edit changed) { save(changed) }
}
