// The player's choice once the betting is over.
import ./choice_bar { ChoiceBar }
import ./host { Choice }
import ./outlook { Outlook }

pub view NamingBar(outlook: Outlook, on.choose: Choice) {
  <ChoiceBar prompt="The naming" betting={outlook.betting}>
    <div class="namings">
      <button class="pass" on.click={on.choose(:pass)}>
        <b>"Pass"</b><small>"for free"</small>
      </button>
    </div>
  </ChoiceBar>
}
