// One dance's wagers. Everything here is public knowledge, and none of it involves a mask.
import json { Json }
import ./masks { Seat, all_seats, seat_count }

pub const ante = 1
pub const max_stake = 16

// Everyone speaks twice, so that even the opener gets to act on what the others have said.
const turns_each = 2

pub type Wager = raise | stay | withdraw
pub Wager is Json

pub type Stake = Int where ante <= it <= max_stake

// `stake` is the stake once the wager has been made.
pub data Move { seat: Seat, wager: Wager, stake: Stake }

pub type Betting {
  pub readonly opener: Seat,
  pub readonly turn: Seat?,
  pub readonly stake: Stake = ante,
  pub readonly paid: [Stake; 4] = [ante; 4],
  pub readonly is_in: [Bool; 4] = [true; 4],
  pub readonly moves: List<Move> = [],
}
  claim every seat in 0..seat_count { @paid[seat] <= @stake }
  // A stake only doubles, so whoever has paid less than the highest has paid no more than half.
  claim @stake is 1 | 2 | 4 | 8 | 16
  claim every seat in 0..seat_count { @paid[seat] <= 8 or @paid[seat] == 16 }
  // Somebody is always left to take the pot.
  claim @is_in.has(true)
  claim if @turn is some(seat) { @is_in[seat] and @is_in.count(is_in => is_in) >= 2 }
  // Nobody reaches the showdown for less than the others paid.
  claim if @turn is none and @is_in.count(is_in => is_in) >= 2 {
    every seat in 0..seat_count { not @is_in[seat] or @paid[seat] == @stake }
  }
  // A guest is out just if they have withdrawn, and a withdrawal is the last that's heard of them.
  claim every seat in 0..seat_count {
    @is_in[seat] == not @moves.any(move => move.seat == seat and move.wager == :withdraw)
  }
  claim every later in 0..@moves.size {
    every move in @moves[..later] { move.wager != :withdraw or move.seat != @moves[later].seat }
  }
  // Whatever happens next, a guest who is out stays out, and pays no more.
  claim every method {
    every seat in 0..seat_count {
      old @is_in[seat] or (not @is_in[seat] and @paid[seat] == old @paid[seat])
    }
  }
  // And once the betting has ended, nothing changes it.
  claim every method { not old @is_over() or identical(self, old self) }

pub fn Betting.new(opener: Seat) -> Betting {
  claim result.opener == opener and result.turn == opener and result.moves.is_empty()
  claim result.stake == 1 and result.paid == [1, 1, 1, 1]

  Betting { opener, turn: opener }
}

pub fn Betting.is_over(self) -> Bool { @turn is none }
pub fn Betting.pot(self) -> Int { @paid.sum() }
pub fn Betting.count_in(self) -> Int { @is_in.count(is_in => is_in) }

pub fn Betting.last_move_by(self, seat: Seat) -> Move? {
  @moves.last_where(move => move.seat == seat)
}

// Who would be in if this guest were, so that one who has withdrawn can still wonder "what if?"
pub fn Betting.contenders_with(self, seat: Seat) -> [Bool; 4] {
  var is_in = @is_in
  is_in[seat] = true
  is_in
}

pub fn Betting.allows(self, wager: Wager) -> Bool {
  claim result == (@turn is not none and (wager != :raise or @stake <= 8))

  not @is_over() and (wager != :raise or @stake * 2 <= max_stake)
}

// The chips that the guest would have to add to the pot.
pub fn Betting.cost(self, seat: Seat, wager: Wager) -> Int {
  match wager {
    :raise => @stake * 2 - @paid[seat]
    :stay => @stake - @paid[seat]
    :withdraw => 0
  }
}

pub fn Betting.is_still_betting(self, seat: Seat) -> Bool { @is_in[seat] and not @is_over() }

// The most that this guest can have in the pot by the time that the betting ends.
pub fn Betting.most_paid_by(self, seat: Seat) -> Stake {
  if @is_still_betting(seat) { max_stake } else { @paid[seat] }
}

// Returns false if it isn't that guest's turn, or the wager isn't allowed.
pub fn Betting.play(edit self, seat: Seat, wager: Wager) -> Bool {
  claim result == (old @turn == seat and old @allows(wager))
  claim result or identical(self, old self)
  claim if result { @paid[seat] == old @paid[seat] + old @cost(seat, wager) }
  claim every other in 0..seat_count { other == seat or @paid[other] == old @paid[other] }

  // A raise doubles the stake, and nothing else moves it.
  claim if result {
    @stake == if wager == :raise { 2 * old @stake } else { old @stake }
  }

  // To raise or stay is to match the stake. To withdraw is to leave, and costs nothing more.
  claim if result {
    @paid[seat] == if wager == :withdraw { old @paid[seat] } else { @stake }
  }

  claim if result { @is_in[seat] == (wager != :withdraw) }
  claim every other in 0..seat_count { other == seat or @is_in[other] == old @is_in[other] }
  claim if result { @moves == old @moves + [Move { seat, wager, stake: @stake }] }
  claim @opener == old @opener

  // The showdown comes neither early nor late.
  claim if result { @is_over() == (@count_in() == 1 or is_all_said(self)) }

  // The turn goes round the table, and passes over only those who are out.
  claim if result and @turn is some(next) {
    next != seat and every step in 1..(next - seat + 4) % 4 { not @is_in[(seat + step) % 4] }
  }

  if @turn != seat or not @allows(wager) { return false }
  if wager == :raise { @stake *= 2 }
  if wager == :withdraw { @is_in[seat] = false } else { @paid[seat] = @stake }
  @moves.push(Move { seat, wager, stake: @stake })
  @turn = if is_settled(@is_in, @paid, @stake, @moves) { none } else { next_in(@is_in, seat) }
  true
}

// The betting as `play` would leave it.
pub fn Betting.after(self, seat: Seat, wager: Wager) -> Betting {
  var next = copy self
  _ = next.play(seat, wager)
  next
}

spec fn is_all_said(betting: Betting) -> Bool {
  every seat in 0..seat_count {
    has_spoken_twice = betting.moves.count(move => move.seat == seat) >= 2
    if betting.is_in[seat] {
      betting.paid[seat] == betting.stake and (has_spoken_twice or betting.stake == 16)
    }
  }
}

// At the highest stake there is nothing more to say, so nobody is owed a second turn.
fn is_settled(is_in: [Bool; 4], paid: [Stake; 4], stake: Stake, moves: [Move]) -> Bool {
  if is_in.count(it => it) == 1 { return true }
  all_seats.all(seat => {
    has_spoken = stake == max_stake or moves.count(move => move.seat == seat) >= turns_each
    not is_in[seat] or (paid[seat] == stake and has_spoken)
  })
}

fn next_in(is_in: [Bool; 4], after: Seat) -> Seat {
  for step in 1..seat_count {
    seat = (after + step) % seat_count
    if is_in[seat] { return seat }
  }

  after
}

// The betting as it stood after its first `count` moves.
pub fn Betting.rewound(self, count: Size) -> Betting {
  claim result == replayed(@opener, @moves[..count])

  var earlier = Betting(@opener)
  for move in @moves[..count] { _ = earlier.play(move.seat, move.wager) }
  earlier
}

// The betting that these moves lead to.
pub spec fn replayed(opener: Seat, moves: [Move]) -> Betting {
  last = moves.last() else return Betting(opener)
  replayed(opener, moves[..moves.size - 1]).after(last.seat, last.wager)
}
