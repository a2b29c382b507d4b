// A whole evening: seven dances, and the purses that are carried through them.
import ./betting { Betting, Wager, ante, max_stake }
import ./dance { Dance, player }
import ./masks { Deal, Mask, Seat, all_seats, example_deal, seat_count }

pub const dance_count = 7

// This covers the highest stake in every dance, so nobody is ever short and there are no side pots.
pub const starting_purse = 120

pub type Ball {
  pub readonly past: List<Dance> = [],
  pub readonly dance: Dance,
  // The purses as they were before this dance's ante.
  brought: [Int; 4] = [starting_purse; 4],
}
  claim @past.size < dance_count
  claim @brought.sum() == seat_count * starting_purse
  claim every seat in 0..seat_count { @brought[seat] >= starting_purse - @past.size * max_stake }
  // A purse holds what it began with, and all that it has won or lost since.
  claim every seat in 0..seat_count {
    @brought[seat] == starting_purse + @past.sum(earlier => earlier.gain(seat))
  }
  // The standings show the masks of past dances, so none of those may be unfinished.
  claim every earlier in @past { earlier.is_over() }
  // Nobody names until the betting is over, and nobody chooses twice.
  claim @dance.naming is :awaited or @dance.betting.is_over()
  claim every method except [begin_next_dance] {
    old @dance.naming is :awaited or @dance == old @dance
  }
  // In the course of a dance, no mask changes and no earlier dance is rewritten.
  claim every method except [begin_next_dance] {
    @dance.deal == old @dance.deal and @past == old @past and @brought == old @brought
  }
  // Only a wager changes the betting.
  claim every method except [play, begin_next_dance] { @dance.betting == old @dance.betting }
  // Nothing else takes the masks off.
  claim every method except [make_namings, skip_naming, begin_next_dance] {
    @dance.naming == old @dance.naming
  }

// The player speaks last in the first dance, so as to have something to read.
pub fn Ball.new(deal: Deal) -> Ball {
  claim result.past.is_empty() and result.dance == Dance { deal, betting: Betting(1) }
  claim every seat in 0..seat_count { result.purse(seat) == 120 - 1 }

  Ball { dance: Dance { deal, betting: Betting(1) } }
}

pub fn Ball.purse(self, seat: Seat) -> Int { @brought[seat] + @dance.gain(seat) }

pub fn Ball.leaders(self) -> List<Seat> {
  claim every seat in 0..seat_count {
    result.has(seat) == every other in 0..seat_count { @purse(other) <= @purse(seat) }
  }

  all_seats.filter(seat => all_seats.all(other => @purse(other) <= @purse(seat)))
}

pub fn Ball.is_last_dance(self) -> Bool { @past.size + 1 == dance_count }
pub fn Ball.is_over(self) -> Bool { @is_last_dance() and @dance.is_over() }
pub fn Ball.dances(self) -> List<Dance> { @past + [@dance] }

pub fn Ball.play(edit self, seat: Seat, wager: Wager) -> Bool {
  claim result == (old @dance.betting.turn == seat and old @dance.betting.allows(wager))
  claim result or identical(self, old self)
  claim @dance.betting == old @dance.betting.after(seat, wager)
  claim @dance.guess == old @dance.guess

  // A purse changes only by what its owner wagers. Even the last wager leaves the pot on the table.
  claim if result {
    every guest in 0..seat_count {
      @purse(guest)
        == old @purse(guest)
          - (if guest == seat { old @dance.betting.cost(seat, wager) } else { 0 })
    }
  }

  @dance.betting.play(seat, wager)
}

// A guess is ignored once the masks are off, or if the player can see that mask on someone else.
pub fn Ball.set_guess(edit self, guess: Mask?) {
  // Whether it's taken goes by sight alone, so trying masks on gives nothing away.
  spec is_in_sight = guess is some(tried) and old @dance.deal.sight(player).rules_out(tried)
  claim @dance.guess == if @dance.is_over() or is_in_sight { old @dance.guess } else { guess }

  if @dance.is_over() { return }
  if guess is some(mask) and @dance.deal.sight(player).rules_out(mask) { return }
  @dance.guess = guess
}

// Brings on the showdown. Returns false unless the dance is waiting for its naming.
pub fn Ball.make_namings(edit self) -> Bool {
  claim result == old @dance.is_at_naming()
  claim result or identical(self, old self)

  if not @dance.is_at_naming() { return false }
  @dance.naming = :made
  true
}

// Ends a dance as it ended before there were namings, if its betting is over.
pub fn Ball.skip_naming(edit self) {
  claim @dance
    == if old @dance.is_at_naming() {
      Dance { ..old @dance, naming: :not_held }
    } else {
      old @dance
    }

  if @dance.is_at_naming() { @dance.naming = :not_held }
}

// Returns false if this dance isn't over, or is the last.
pub fn Ball.begin_next_dance(edit self, deal: Deal) -> Bool {
  claim result == (old @dance.is_over() and not old @is_last_dance())
  claim result or identical(self, old self)
  claim if result {
    every seat in 0..seat_count { @purse(seat) == old @purse(seat) - ante }
  }

  // The new dance has the deal that was given, and nothing left over from the last.
  claim if result {
    @dance == Dance { deal, betting: Betting((old @dance.betting.opener + 1) % seat_count) }
  }

  claim if result { @past == old @past + [old @dance] }

  if not @dance.is_over() or @is_last_dance() { return false }
  opener = (@dance.betting.opener + 1) % seat_count
  @brought = [@purse(0), @purse(1), @purse(2), @purse(3)]
  @past.push(replace(edit @dance, Dance { deal, betting: Betting(opener) }))
  true
}

// At any moment of any ball, every chip is in a purse or on the table, and nobody is in debt.
pub proof fn chips_are_kept(ball: Ball) {
  claim ball.purse(0) + ball.purse(1) + ball.purse(2) + ball.purse(3) + ball.dance.chips_on_table()
    == 480
  claim every seat in 0..seat_count { ball.purse(seat) >= 0 }
}

// The prover needs one ball as an example, to reason about a var that holds one.
pub spec fn example_ball() -> Ball { Ball(example_deal()) }
