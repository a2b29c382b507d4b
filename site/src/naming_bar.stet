// The player's choice once the betting is over.
import ./choice_bar { ChoiceBar }
import ./outlook { Outlook }

pub view NamingBar(outlook: Outlook, on.pass) {
  <ChoiceBar prompt="The naming" betting={outlook.betting}>
    <div class="namings">
      <button class="pass" on.click={on.pass()}><b>"Pass"</b><small>"for free"</small></button>
    </div>
  </ChoiceBar>
}
