// The player's three choices.
import ./betting { Betting, Wager }
import ./cast { guest_at }
import ./choice_bar { ChoiceBar }
import ./dance { player }
import ./words

pub view WagerBar(betting: Betting, on.wager: Wager) {
  <ChoiceBar prompt={prompt(betting)} betting={betting}>
    <div class="wagers">
      for wager in Wager.all {
        // A button that was really disabled would lose the focus between turns.
        <button
          class={wager.name}
          aria-disabled={betting.turn != player or not betting.allows(wager)}
          on.click={on.wager(wager)}
        >
          <b>{words.title_of(wager)}</b>
          <small>{describe_cost(betting, wager)}</small>
        </button>
      }
    </div>
  </ChoiceBar>
}

fn prompt(betting: Betting) -> Text {
  seat = betting.turn else return ""
  if seat == player { "Your wager" } else { "{guest_at(seat).title} is thinking…" }
}

fn describe_cost(betting: Betting, wager: Wager) -> Text {
  if not betting.is_in[player] { return "you're out" }
  cost = betting.cost(player, wager)
  match wager {
    :raise if betting.allows(:raise) => "to {betting.stake * 2}, pay {cost}"
    :raise => "at the limit"
    :stay => if cost == 0 { "for free" } else { "pay {cost}" }
    :withdraw => "give up {betting.paid[player]}"
  }
}
