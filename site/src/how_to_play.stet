import widgets/dialog
import widgets/shortcuts
import ./ball { dance_count, starting_purse }
import ./betting { ante, max_stake }
import ./commands
import ./invitation { MaskSet }
import ./masks { color_bonus }

pub view HowToPlay(on.close) {
  <dialog.Dialog class="rules" aria-label="The rules" on.close={on.close()}>
    <h2 tabindex="-1" autofocus>"The rules of the ball"</h2>
    <div class="parts">
      <section>
        <h3>"The masks"</h3>
        <p>
          "A mask scores its number, plus {color_bonus} if any other guest wears its color, even "
          "one who has withdrawn. So a 7 with a partner beats a lonely 9."
        </p>
        <MaskSet/>
      </section>
      <section>
        <h3>"The wagers"</h3>
        <p>"Each dance begins with a stake of {ante} from everyone. On your turn:"</p>
        <ul>
          <li><b>"Raise"</b> " to double the stake, up to {max_stake}."</li>
          <li><b>"Stay"</b> " to match it."</li>
          <li><b>"Withdraw"</b> " and give up what you've put in."</li>
        </ul>
        <p>
          "The showdown comes once all who remain have matched the stake, and have either spoken "
          "twice or reached {max_stake}. The best score takes the pot, as does a guest who's left "
          "alone, and a tie splits it. You start with {starting_purse} chips, and the richest "
          "after {dance_count} dances wins the night."
        </p>
      </section>
      <section>
        <h3>"Reading the room"</h3>
        <p>
          "A rival sees two masks that you can see, and yours. If those two are weak and she still "
          "won't raise, what is she afraid of?"
        </p>
        <p>
          "Your rivals never peek. They read your wagers just as you read theirs, so a raise can "
          "persuade the finest mask in the room that it's worthless."
        </p>
      </section>
      <section class="wide-only"><h3>"Keys"</h3><shortcuts.Sheet commands={commands.all}/></section>
    </div>
    <footer><button class="primary" on.click={on.close()}>"Back to the ball"</button></footer>
  </dialog.Dialog>
}
