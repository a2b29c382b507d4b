// The player's two choices once the betting is over.
import ./choice_bar { ChoiceBar }
import ./dance { player }
import ./dish { naming_cost }
import ./host { Choice }
import ./late_clicks
import ./outlook { Outlook }

pub view NamingBar(outlook: Outlook, on.choose: Choice) {
  <ChoiceBar
    prompt={prompt(outlook)}
    is_wordy={not outlook.can_afford_naming}
    betting={outlook.betting}
  >
    <div class="namings">
      <button
        class="name"
        aria-disabled={
          late_clicks.are_likely or outlook.guess is none or not outlook.can_afford_naming
        }
        on.click={if not late_clicks.is_stray(event) { on.choose(:name) }}
      >
        <b>"Name"</b>
        <small>{describe_naming(outlook)}</small>
      </button>
      <button
        class="pass"
        aria-disabled={late_clicks.are_likely}
        on.click={if not late_clicks.is_stray(event) { on.choose(:pass) }}
      >
        <b>"Pass"</b><small>"for free"</small>
      </button>
    </div>
  </ChoiceBar>
}

fn prompt(outlook: Outlook) -> Text {
  if outlook.can_afford_naming { return "Name your mask, or pass" }
  limit = if outlook.reserve == 0 {
    "have only {outlook.purses[player]}"
  } else {
    "must keep {outlook.reserve} for the dances to come"
  }

  "You can only pass. Naming costs {naming_cost}, and you {limit}."
}

fn describe_naming(outlook: Outlook) -> Text {
  if not outlook.can_afford_naming { return "too few chips" }
  guess = outlook.guess else return "try a mask on first"
  "the {guess.name()}, pay {naming_cost}"
}
