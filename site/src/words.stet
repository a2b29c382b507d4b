// The sentences that tell what has happened.
import ./betting { Move, Wager }
import ./budget { Budget }
import ./cast { Guest, guest_at }
import ./dance { Dance, player }
import ./masks { Seat, all_seats }

// Gives "You raise" or "Harlequin raises".
pub fn does(seat: Seat, verb: Str) -> Text {
  "{guest_at(seat).title} {verb}{if seat == player { "" } else { "s" }}"
}

// Gives "You, Contessa and Doctor".
pub fn list_names(seats: [Seat]) -> Text {
  require seats.size >= 2

  names = seats.map(seat => guest_at(seat).title)
  "{names[..names.size - 1].join(", ")} and {names[names.size - 1]}"
}

pub fn describe_move(move: Move) -> Text { does(move.seat, move.wager.name) + amount_of(move) }

pub fn announce(move: Move) -> Text { "{title_of(move.wager)}{amount_of(move)}" }

pub table title_of(wager: Wager) -> Str {
  :raise    => "Raise"
  :stay     => "Stay"
  :withdraw => "Withdraw"
}

fn amount_of(move: Move) -> Text {
  match move.wager {
    :raise => " to {move.stake}"
    :stay => " at {move.stake}"
    :withdraw => ""
  }
}

pub fn describe_showdown(dance: Dance) -> Text {
  winners = all_seats.filter(seat => dance.payouts()[seat] > 0)
  (pot, score) = (dance.betting.pot(), dance.deal.score(winners[0]))
  if winners.size > 1 {
    return "{list_names(winners)} tie on {score}, and split {pot} chips"
  }

  reason = if dance.betting.count_in() == 1 { "unopposed" } else { "with a score of {score}" }
  "{does(winners[0], "take")} {pot} chips {reason}"
}

// Ends a sentence that begins with "you", on why they can't spare any more. `needs` names what the
// reserve is for.
pub fn describe_shortage(budget: Budget, needs: Str) -> Text {
  if budget.reserve == 0 { return "have only {budget.purse}" }
  "must keep {budget.reserve} for the {needs} to come"
}

pub fn signed(chips: Int) -> Text {
  if chips > 0 { "+{chips}" } else { "{chips}" }
}

expect [3, 0, -4].map(signed) == ["+3", "0", "-4"]

// Rounding never passes off the unlikely as impossible, or the likely as certain.
pub fn percent(probability: F64) -> Text {
  if 0.0 < probability < 0.01 { return "<1%" }
  if 0.99 < probability < 1.0 { return ">99%" }
  "{(probability * 100.0).to_fixed(0)}%"
}

expect [0.0, 0.0001, 0.1667, 0.9995, 1.0].map(percent) == ["0%", "<1%", "17%", ">99%", "100%"]

// A remark depends only on the wager and the stake, so it can't give a mask away.
pub fn remark_for(move: Move) -> Text {
  choices = remarks(guest_at(move.seat), move.wager)
  choices[if move.stake <= 2 { 0 } else if move.stake == 4 { 1 } else { 2 }]
}

table remarks(guest: Guest, wager: Wager) -> [Str; 3] {
  :you       | _         => ["", "", ""]
  :contessa  | :raise    => ["How very plain you all look.", "I really must insist.", "Darling, I never jest."]
  :contessa  | :stay     => ["I shall linger.", "If one must.", "It is only money."]
  :contessa  | :withdraw => ["I need some air.", "How vulgar.", "Send for my carriage."]
  :harlequin | :raise    => ["Would I lie to you?", "Oh, your poor faces!", "Louder, fiddlers!"]
  :harlequin | :stay     => ["Don't mind me.", "This I have to see.", "A fool and his chips…"]
  :harlequin | :withdraw => ["Exit, tumbling.", "I'm not that big a fool.", "The joke's on me."]
  :doctor    | :raise    => ["The figures favor me.", "A simple deduction.", "Quod erat demonstrandum."]
  :doctor    | :stay     => ["I require more data.", "A tolerable price.", "I shall test that claim."]
  :doctor    | :withdraw => ["A poor prognosis.", "The sums say no.", "A hopeless case."]
}
