// The player's two choices once the betting is over.
import ./choice_bar { ChoiceBar }
import ./dance { player }
import ./dish { naming_cost }
import ./host { Choice }
import ./late_clicks { GuardedButton }
import ./outlook { Outlook }

pub view NamingBar(outlook: Outlook, on.choose: Choice) {
  <ChoiceBar
    prompt={prompt(outlook)}
    is_wordy={not outlook.can_afford_naming}
    betting={outlook.betting}
  >
    <div class="namings">
      <GuardedButton
        class="name"
        is_disabled={outlook.guess is none or not outlook.can_afford_naming}
        on.press={on.choose(:name)}
      >
        <b>"Name"</b>
        <small>{describe_naming(outlook)}</small>
      </GuardedButton>
      <GuardedButton class="pass" on.press={on.choose(:pass)}>
        <b>"Pass"</b><small>"for free"</small>
      </GuardedButton>
    </div>
  </ChoiceBar>
}

fn prompt(outlook: Outlook) -> Text {
  if outlook.can_afford_naming { return "Name your mask, or pass" }
  limit = if outlook.reserve == 0 {
    "have only {outlook.purses[player]}"
  } else {
    "must keep {outlook.reserve} for the dances to come"
  }

  "You can only pass. Naming costs {naming_cost}, and you {limit}."
}

fn describe_naming(outlook: Outlook) -> Text {
  if not outlook.can_afford_naming { return "too few chips" }
  guess = outlook.guess else return "try a mask on first"
  "the {guess.name()}, pay {naming_cost}"
}
