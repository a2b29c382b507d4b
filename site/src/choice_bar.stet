// The bar under the table, where the player is asked to choose.
import ./betting { Betting }

// The children are the buttons.
pub view ChoiceBar(prompt: Str, betting: Betting, children: view(), is_wordy: Bool = false) {
  <div class="bar">
    <div class="situation">
      <p class="prompt" class.wordy={is_wordy} role="status">{prompt}</p>
      <p class="tally">"Pot " <b>"{betting.pot()}"</b> " · Stake " <b>"{betting.stake}"</b></p>
    </div>
    <div class="buttons">children()</div>
  </div>
}
