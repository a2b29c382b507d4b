// The masks that the player might be wearing, to try on and to guess from.
import ./dance { player }
import ./mask_art { MaskIcon }
import ./masks { Deal, Mask, all_masks }
import ./outlook { Outlook }
import ./showdown
import ./words

var shows_odds = false

pub view Mirror(outlook: Outlook, on.guess: Mask) {
  live reading = outlook.belief()

  <section class="panel" class.at-naming={outlook.betting.is_over()}>
    <h2>"Which mask is yours?"</h2>
    <p class="muted hint">
      if outlook.guess is some(guess) {
        "Your guess is the {guess.name()}. The scores are shown as if you wore it."
      } else {
        "Try one on to make it your guess. No chips ride on it unless you name it."
      }
    </p>
    <div class="rack">
      for mask in all_masks {
        if @reading.sight.suppose(mask) is some(deal) {
          <button
            class="plain choice {mask.color().name}"
            aria-pressed={outlook.guess == mask}
            on.click={if event.click_count < 2 { on.guess(mask) }}
          >
            <MaskIcon mask={mask}/>
            <span class="sr-only">"Try on the {mask.name()}: "</span>
            <Prospect deal={deal} is_in={outlook.betting.contenders_with(player)}/>
            if @shows_odds {
              <b class="odds">{words.percent(@reading.probability(mask))}</b>
            }
          </button>
        } else {
          <div class="choice taken">
            <MaskIcon mask={mask}/>
            <span class="sr-only">"The {mask.name()} is "</span>
            <span class="prospect">"in sight"</span>
          </div>
        }
      }
    </div>
    <label>
      <input type="checkbox" role="switch" checked={edit @shows_odds}/>"Whisper me the odds"
    </label>
  </section>
}

view Prospect(deal: Deal, is_in: [Bool; 4]) {
  outcome = showdown.outcome(deal, is_in, player)
  verb = match outcome {
    :win => "wins"
    :tie => "ties"
    :loss => "loses"
  }

  <span class="prospect {outcome.name}">"{verb} with {deal.score(player)}"</span>
}
