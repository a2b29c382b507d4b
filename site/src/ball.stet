// A whole evening: seven dances, and the purses that are carried through them.
import ./betting { Betting, Wager, ante, max_stake }
import ./budget { Budget }
import ./dance { Dance, player }
import ./dish { naming_cost, whisper_cost }
import ./masks { Deal, Mask, Seat, all_seats, example_deal, seat_count }

pub const dance_count = 7

// This covers the highest stake in every dance, and no naming or whisper may eat into what's needed
// for that. So nobody is ever short of a wager, and there are no side pots.
pub const starting_purse = 120

// Whether buying the whisper may, or will, leave the player too few chips to name.
pub type Warning = may | will

pub type Ball {
  pub readonly past: List<Dance> = [],
  pub readonly dance: Dance,
  // The purses as they were before this dance's ante.
  brought: [Int; 4] = [starting_purse; 4],
}
  claim @past.size < dance_count
  claim @dance.is_last == (@past.size + 1 == dance_count)
  claim @brought.sum() + @dance.opening_dish == seat_count * starting_purse
  claim every seat in 0..seat_count { @brought[seat] >= (dance_count - @past.size) * max_stake }
  // Whoever has named could afford to, without the pot.
  claim every seat in 0..seat_count {
    @dance.named_by(seat) is none
      or @brought[seat] - @dance.betting.paid[seat] - @dance.paid_for_whisper(seat) - 4
        >= 16 * (6 - @past.size)
  }
  // Nor has the whisper taken a chip that any wager could need.
  claim not @dance.has_whisper
    or @brought[player] - @dance.betting.most_paid_by(player) - 2 >= 16 * (6 - @past.size)
  // A purse holds what it began with, and all that it has won or lost since.
  claim every seat in 0..seat_count {
    @brought[seat] == starting_purse + @past.sum(earlier => earlier.gain(seat))
  }
  // The standings show the masks of past dances, so none of those may be unfinished.
  claim every earlier in @past { earlier.is_over() }
  // Nobody names until the betting is over, and nobody chooses twice.
  claim @dance.naming is :awaited or @dance.betting.is_over()
  claim every method except [begin_next_dance] {
    old @dance.naming is :awaited or @dance == old @dance
  }
  // In the course of a dance, no mask changes and no earlier dance is rewritten.
  claim every method except [begin_next_dance] {
    @dance.deal == old @dance.deal and @past == old @past and @brought == old @brought
  }
  // Only a wager changes the betting.
  claim every method except [play, begin_next_dance] { @dance.betting == old @dance.betting }
  // Only buying the whisper charges for it, and nothing in a dance takes it back.
  claim every method except [buy_whisper, begin_next_dance] {
    @dance.has_whisper == old @dance.has_whisper
  }
  // Nothing else takes the masks off.
  claim every method except [make_namings, skip_naming, begin_next_dance] {
    @dance.naming == old @dance.naming
  }

// The player speaks last in the first dance, so as to have something to read.
pub fn Ball.new(deal: Deal) -> Ball {
  claim result.past.is_empty() and result.dance == Dance { deal, betting: Betting(1) }
  claim every seat in 0..seat_count { result.purse(seat) == 120 - 1 }

  Ball { dance: Dance { deal, betting: Betting(1) } }
}

pub fn Ball.purse(self, seat: Seat) -> Int { @brought[seat] + @dance.gain(seat) }

pub fn Ball.leaders(self) -> List<Seat> {
  claim every seat in 0..seat_count {
    result.has(seat) == every other in 0..seat_count { @purse(other) <= @purse(seat) }
  }

  all_seats.filter(seat => all_seats.all(other => @purse(other) <= @purse(seat)))
}

pub fn Ball.is_last_dance(self) -> Bool { @dance.is_last }
pub fn Ball.is_over(self) -> Bool { @is_last_dance() and @dance.is_over() }
pub fn Ball.dances(self) -> List<Dance> { @past + [@dance] }

pub fn Ball.budget(self, seat: Seat) -> Budget {
  claim if not @dance.is_over() { result.purse == @purse(seat) }
  claim result.reserve == left_to_match(@dance.betting, seat) + 16 * (6 - @past.size)

  paid = @dance.betting.paid[seat]
  for_this_dance = @dance.betting.most_paid_by(seat) - paid
  for_later_dances = (dance_count - @past.size - 1) * max_stake
  Budget {
    purse: @brought[seat] - paid - @dance.paid_for_whisper(seat),
    reserve: for_this_dance + for_later_dances,
  }
}

spec fn left_to_match(betting: Betting, seat: Seat) -> Int {
  if betting.is_in[seat] and not betting.is_over() { 16 - betting.paid[seat] } else { 0 }
}

pub fn Ball.can_afford_naming(self, seat: Seat) -> Bool {
  spec needed = left_to_match(@dance.betting, seat) + 16 * (6 - @past.size)
  claim if not @dance.is_over() { result == (@purse(seat) - 4 >= needed) }

  @budget(seat).can_spare(naming_cost)
}

pub fn Ball.can_buy_whisper(self) -> Bool {
  spec to_match = left_to_match(@dance.betting, player)
  spec is_affordable = @purse(player) - 2 >= to_match + 16 * (6 - @past.size)
  claim result == (not @dance.has_whisper and not @dance.is_over() and is_affordable)

  not @dance.has_whisper and not @dance.is_over() and @budget(player).can_spare(whisper_cost)
}

// Until the player's stake is final, it counts as the highest.
pub fn Ball.whisper_warning(self) -> Warning? {
  spec betting = @dance.betting
  spec is_final = not betting.is_in[player] or betting.is_over()
  spec left = @purse(player) - (if is_final { 0 } else { 16 - betting.paid[player] })
  spec needed = 4 + 16 * (6 - @past.size)
  claim (result is not none) == (@can_buy_whisper() and left >= needed and left - 2 < needed)
  claim if result is some(warning) { (warning == :will) == is_final }

  if not @can_buy_whisper() or not @can_afford_naming(player) { return none }
  if @budget(player).can_spare(whisper_cost + naming_cost) { return none }
  if @dance.betting.is_still_betting(player) { :may } else { :will }
}

// Returns false if it's been bought already, or the masks are off, or the player is too short.
pub fn Ball.buy_whisper(edit self) -> Bool {
  claim result == old @can_buy_whisper()
  claim result or identical(self, old self)
  claim if result { @dance == Dance { ..old @dance, has_whisper: true } }

  // The 2 chips go at once from the player's purse into the dish, and no other chip moves.
  claim if result { @dance.chips_in_dish() == old @dance.chips_in_dish() + 2 }
  claim if result { @purse(player) == old @purse(player) - 2 }
  claim every rival in 1..seat_count { @purse(rival) == old @purse(rival) }

  if not @can_buy_whisper() { return false }
  @dance.has_whisper = true
  true
}

pub fn Ball.play(edit self, seat: Seat, wager: Wager) -> Bool {
  claim result == (old @dance.betting.turn == seat and old @dance.betting.allows(wager))
  claim result or identical(self, old self)
  claim @dance.betting == old @dance.betting.after(seat, wager)
  claim @dance.guess == old @dance.guess

  // A purse changes only by what its owner wagers. Even the last wager leaves the pot on the table.
  claim if result {
    every guest in 0..seat_count {
      @purse(guest)
        == old @purse(guest)
          - (if guest == seat { old @dance.betting.cost(seat, wager) } else { 0 })
    }
  }

  @dance.betting.play(seat, wager)
}

// A guess is ignored once the masks are off, or if the player can see that mask on someone else.
pub fn Ball.set_guess(edit self, guess: Mask?) {
  // Whether it's taken goes by sight alone, so trying masks on gives nothing away.
  spec is_in_sight = guess is some(tried) and old @dance.deal.sight(player).rules_out(tried)
  claim @dance.guess == if @dance.is_over() or is_in_sight { old @dance.guess } else { guess }

  if @dance.is_over() { return }
  if guess is some(mask) and @dance.deal.sight(player).rules_out(mask) { return }
  @dance.guess = guess
}

// Takes everyone's choice at once, which brings on the showdown. Returns false if the dance isn't
// waiting for that, or someone can't afford their naming, or the player's isn't their guess.
pub fn Ball.make_namings(edit self, named: [Mask?; 4]) -> Bool {
  spec is_affordable = every seat in 0..seat_count {
    named[seat] is none or old @can_afford_naming(seat)
  }

  spec is_tried_on = named[player] is none or named[player] == old @dance.guess
  claim result == (old @dance.is_at_naming() and is_affordable and is_tried_on)
  claim result or identical(self, old self)
  claim if result { @dance == Dance { ..old @dance, naming: :made(named) } }

  // A purse changes only by what the pot pays it, and by what its owner gains or loses by the dish.
  claim if result {
    every seat in 0..seat_count {
      @purse(seat) == old @purse(seat) + @dance.payouts()[seat] + @dance.sharing().gain(seat)
    }
  }

  if not @dance.is_at_naming() { return false }
  if all_seats.any(seat => named[seat] is not none and not @can_afford_naming(seat)) {
    return false
  }

  if named[player] is not none and named[player] != @dance.guess { return false }
  @dance.naming = :made(named)
  true
}

// Ends a dance as it ended before there were namings, if its betting is over.
pub fn Ball.skip_naming(edit self) {
  claim @dance
    == if old @dance.is_at_naming() {
      Dance { ..old @dance, naming: :not_held }
    } else {
      old @dance
    }

  if @dance.is_at_naming() { @dance.naming = :not_held }
}

// Returns false if this dance isn't over, or is the last.
pub fn Ball.begin_next_dance(edit self, deal: Deal) -> Bool {
  claim result == (old @dance.is_over() and not old @is_last_dance())
  claim result or identical(self, old self)
  claim if result {
    every seat in 0..seat_count { @purse(seat) == old @purse(seat) - ante }
  }

  // The new dance has the deal that was given, and nothing left over from the last but the dish.
  claim if result {
    @dance == Dance {
      deal,
      betting: Betting((old @dance.betting.opener + 1) % seat_count),
      opening_dish: old @dance.chips_in_dish(),
      is_last: @past.size == 6,
    }
  }

  claim if result { @past == old @past + [old @dance] }

  if not @dance.is_over() or @is_last_dance() { return false }
  opener = (@dance.betting.opener + 1) % seat_count
  @brought = [@purse(0), @purse(1), @purse(2), @purse(3)]
  next = Dance {
    deal,
    betting: Betting(opener),
    opening_dish: @dance.chips_in_dish(),
    is_last: @past.size + 2 == dance_count,
  }

  @past.push(replace(edit @dance, next))
  true
}

// At any moment of any ball, every chip is in a purse, the pot or the dish, and nobody is in debt.
pub proof fn chips_are_kept(ball: Ball) {
  spec in_purses = ball.purse(0) + ball.purse(1) + ball.purse(2) + ball.purse(3)
  claim in_purses + ball.dance.chips_on_table() + ball.dance.chips_in_dish() == 480
  claim every seat in 0..seat_count { ball.purse(seat) >= 0 }
  claim if ball.is_over() { ball.dance.chips_in_dish() == 0 and in_purses == 480 }
}

// Whatever the player has spent on whispers, every guest can pay for any wager that the rules
// allow, and then for the highest stake in each dance to come.
pub proof fn nobody_is_short_of_a_wager(ball: Ball, seat: Seat, wager: Wager) {
  require ball.dance.betting.turn == seat and ball.dance.betting.allows(wager)

  claim ball.purse(seat) - ball.dance.betting.cost(seat, wager) >= 16 * (6 - ball.past.size)
}

// No wager puts the whisper out of reach, so a save needn't say when in the dance it was bought.
pub proof fn the_whisper_stays_affordable(earlier: Ball, later: Ball, seat: Seat, wager: Wager) {
  require later.past == earlier.past and earlier.can_buy_whisper()
  require later.dance
    == Dance { ..earlier.dance, betting: earlier.dance.betting.after(seat, wager) }

  claim later.can_buy_whisper()
}

// Buy the whisper now, and take any later moment of the dance, with it and without. If it has cost
// the player the naming, there was a warning, and a warning that said "will" was right.
pub proof fn no_whisper_costs_the_naming_unwarned(now: Ball, without: Ball, bought: Ball) {
  require now.can_buy_whisper() and without.past == now.past and bought.past == now.past
  require bought.dance.betting == without.dance.betting
  require bought.dance.has_whisper and not without.dance.has_whisper

  // The later betting may be any at all, but that Betting's claims keep a final stake as it is.
  require (now.dance.betting.is_in[player] and not now.dance.betting.is_over())
    or without.dance.betting.paid[player] == now.dance.betting.paid[player]

  // It's lost if the betting were to end there, and the player could name only without the whisper.
  spec needed = 4 + 16 * (6 - now.past.size)
  spec is_lost = without.budget(player).purse >= needed and bought.budget(player).purse < needed
  claim if without.dance.betting.is_over() {
    is_lost == (without.can_afford_naming(player) and not bought.can_afford_naming(player))
  }

  claim if is_lost { now.whisper_warning() is not none }
  claim if now.whisper_warning() == some(:will) { is_lost }
}

// The prover needs one ball as an example, to reason about a var that holds one.
pub spec fn example_ball() -> Ball { Ball(example_deal()) }
