// What a newcomer reads before the first dance.
import ./ball { dance_count }
import ./mask_art { MaskIcon }
import ./masks { all_masks, color_bonus }

pub view Invitation() {
  <section class="panel">
    <h2>"You're invited"</h2>
    <p>
      "Four guests wear four of these nine masks. You can see every mask " <em>"but your own."</em>
    </p>
    <MaskSet/>
    <p>
      "A mask scores its number, "
      <strong>"plus {color_bonus} if another guest wears its color."</strong>
      " The best score takes the pot."
    </p>
    <p>
      "Your rivals can see your face. If they raise, they aren't afraid of it. If they hold back, you may be wearing something splendid."
    </p>
    <p>"Whoever has the most chips after {dance_count} dances wins the night."</p>
  </section>
}

pub view JoinBar(on.join) {
  <div class="join">
    <p>"Everyone here knows what you're wearing, except you."</p>
    <button class="primary" on.click={on.join()}>"Join the ball"</button>
  </div>
}

pub view MaskSet() {
  <div class="mask-set" role="img" aria-label="Ruby 1, 4 and 7. Jade 2, 5 and 8. Azure 3, 6 and 9.">
    for mask in all_masks { <MaskIcon mask={mask}/> }
  </div>
}
