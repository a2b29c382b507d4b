// The player's two choices once the betting is over.
import ./choice_bar { ChoiceBar }
import ./dish { naming_cost }
import ./host { Choice }
import ./late_clicks { GuardedButton }
import ./outlook { Outlook }
import ./words

pub view NamingBar(outlook: Outlook, on.choose: Choice) {
  live is_short = not outlook.budget.can_spare(naming_cost)

  <ChoiceBar
    prompt={if @is_short { explain_shortage(outlook) } else { "Name your mask, or pass" }}
    is_wordy={@is_short}
    betting={outlook.betting}
  >
    <div class="namings">
      <GuardedButton
        class="name"
        is_disabled={outlook.guess is none or @is_short}
        on.press={on.choose(:name)}
      >
        <b>"Name"</b>
        <small>
          {if @is_short { "too few chips" } else { describe_naming(outlook) }}
        </small>
      </GuardedButton>
      <GuardedButton class="pass" on.press={on.choose(:pass)}>
        <b>"Pass"</b><small>"for free"</small>
      </GuardedButton>
    </div>
  </ChoiceBar>
}

fn explain_shortage(outlook: Outlook) -> Text {
  shortage = words.describe_shortage(outlook.budget, "dances")
  "You can only pass. Naming costs {naming_cost}, and you {shortage}."
}

fn describe_naming(outlook: Outlook) -> Text {
  guess = outlook.guess else return "try a mask on first"
  "the {guess.name()}, pay {naming_cost}"
}
