import widgets/dialog
import widgets/shortcuts
import ./ball { dance_count, starting_purse }
import ./betting { ante, max_stake }
import ./commands
import ./dish { naming_cost, whisper_cost }
import ./invitation { MaskSet }
import ./masks { color_bonus }
import ./naming_style { hopeful_percent, sure_percent }

pub view HowToPlay(on.close) {
  <dialog.Dialog class="rules" aria-label="The rules" on.close={on.close()}>
    <h2 tabindex="-1" autofocus>"The rules of the ball"</h2>
    <div class="parts">
      <section>
        <h3>"The masks"</h3>
        <p>
          "A mask scores its number, plus {color_bonus} if any other guest wears its color, even "
          "one who has withdrawn. So a 7 with a partner beats a lonely 9."
        </p>
        <MaskSet/>
      </section>
      <section>
        <h3>"The wagers"</h3>
        <p>"Each dance begins with a stake of {ante} from everyone. On your turn:"</p>
        <ul>
          <li><b>"Raise"</b> " to double the stake, up to {max_stake}."</li>
          <li><b>"Stay"</b> " to match it."</li>
          <li><b>"Withdraw"</b> " and give up what you've put in."</li>
        </ul>
        <p>
          "The betting ends once all who remain have matched the stake, and have either spoken "
          "twice or reached {max_stake}. After the naming comes the showdown. The best score takes "
          "the pot, as does a guest who's left alone, and a tie splits it. You start with "
          "{starting_purse} chips, and the richest after {dance_count} dances wins the night."
        </p>
      </section>
      <NamingRules/>
      <section>
        <h3>"Reading the room"</h3>
        <p>
          "A rival sees two masks that you can see, and yours. If those two are weak and she still "
          "won't raise, what is she afraid of?"
        </p>
        <p>
          "Your rivals never peek. They read your wagers just as you read theirs, so a raise can "
          "persuade the finest mask in the room that it's worthless."
        </p>
      </section>
      <WhisperRules/>
      <section class="keys wide-only">
        <h3>"Keys"</h3><shortcuts.Sheet commands={commands.all}/>
      </section>
    </div>
    <footer><button class="primary" on.click={on.close()}>"Back to the ball"</button></footer>
  </dialog.Dialog>
}

view NamingRules() {
  <section>
    <h3>"The naming"</h3>
    <p>
      "However the betting ends, the masks stay on. Every guest, withdrawn or not, then makes one "
      "secret and final choice:"
    </p>
    <ul>
      <li><b>"Name"</b> " the mask that you're trying on, for {naming_cost} chips."</li>
      <li><b>"Pass"</b> " for free, and keep it as your guess, for pride."</li>
    </ul>
    <p>
      "Nobody may name unless their purse, after paying, would hold at least {max_stake} chips for "
      "each dance still to come. This dance's pot doesn't count."
    </p>
  </section>
  <section>
    <h3>"The silver dish"</h3>
    <p>
      "The namings' chips go into the dish, apart from the pot. Those who named rightly take equal "
      "whole shares of all that's in it. Odd chips stay for the next dance, and so does the whole "
      "dish if nobody is right."
    </p>
    <p>
      "After the last dance's shares, what's left is split equally among all four guests, and odd "
      "chips go one each to those furthest to the right. Only then is the night decided."
    </p>
  </section>
  <section>
    <h3>"How your rivals name"</h3>
    <ul>
      <li>"The Doctor always names his likeliest mask."</li>
      <li>
        "The Contessa names her likeliest if its chance is at least {sure_percent}%, and otherwise passes."
      </li>
      <li>
        "Harlequin flatters himself, and names the highest number to which he gives at least {hopeful_percent}%."
      </li>
    </ul>
    <p>
      "Each goes by their belief after the last wager, before it's rounded. Of equally likely masks, "
      "the lower number counts as likelier. A rival who is short of chips passes."
    </p>
  </section>
}

view WhisperRules() {
  <section>
    <h3>"The whisper"</h3>
    <p>
      "For {whisper_cost} chips, the whisper gives you the odds of each mask for one dance. Switch it "
      "on at any time before the showdown, and the chips go into the silver dish. After that, you "
      "can hide and show the odds for free. Your rivals never buy one."
    </p>
    <p>
      "You can't buy it with chips that a wager may still need, in this dance or a later one. If "
      "you're nearly that short, buying it may leave you too few to name, and the switch says so first."
    </p>
  </section>
}
