// The ball that's being played, which is saved after every change.
import storage
import ./ball { Ball }
import ./betting { Wager }
import ./dance { player }
import ./host
import ./masks { Mask, Seat }
import ./minds
import ./saved { SavedBall }

pub type Phase = invitation | betting | unmasked

live slot = storage.slot("ball", SavedBall {})

// This one stands in until there's a ball to restore.
var unsaved_ball = host.new_ball()

live restored = @slot.value.restore()
pub live ball = @restored else @unsaved_ball
pub live dance = @ball.dance

pub live phase: Phase = if @restored is none {
  :invitation
} else if @dance.betting.is_over() {
  :unmasked
} else {
  :betting
}

live betting = @dance.betting

task let_rivals_wager {
  run while @phase == :betting
  restart on @betting

  seat = @betting.turn else return
  if seat == player { return }

  // The pauses are for the player to read the wagers by, so they shorten once the player is out.
  await sleep(if @betting.is_in[player] { 1300ms } else { 750ms })
  roll = F64(Random.below(1_000_000)) / 1_000_000.0
  play(seat, minds.decide(@dance, seat, roll))
}

pub fn begin() { save(@ball) }

pub fn start_over() {
  claim host.new_ball.calls.size == 1
  claim before save(saved) { host.new_ball returned saved }

  save(host.new_ball())
}

pub fn wager(choice: Wager) { play(player, choice) }

fn play(seat: Seat, choice: Wager) {
  var changed = copy @ball
  if changed.play(seat, choice) { save(changed) }
}

// Choosing the same mask again takes it off.
pub fn try_on(mask: Mask) {
  var changed = copy @ball
  changed.set_guess(if @dance.guess == mask { none } else { mask })
  save(changed)
}

pub fn next_dance() {
  claim host.deal_next_dance.calls.size == 1
  claim before save(saved) {
    any host.deal_next_dance(dealt) returned true { saved == dealt }
  }

  var changed = copy @ball
  if host.deal_next_dance(edit changed) { save(changed) }
}

fn save(changed: Ball) { @slot.set(SavedBall.from(changed)) }
