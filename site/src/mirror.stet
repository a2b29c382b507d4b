// The masks that the player might be wearing, to try on and to guess from.
import ./dance { player }
import ./dish { whisper_cost }
import ./late_clicks { GuardedArea }
import ./mask_art { MaskIcon }
import ./masks { Deal, Mask, all_masks }
import ./outlook { Outlook }
import ./showdown
import ./words

pub view Mirror(outlook: Outlook, on.guess: Mask, on.buy) {
  // This isn't saved, so a reload or another tab shows the odds that were paid for.
  var hides_odds = false

  // This is kept while it's hidden, since it's slow to work out.
  live whisper = outlook.whisper()
  live odds = if @hides_odds { none } else { @whisper }

  // Another tab may begin the next dance, or a new ball, and this one never sees a showdown.
  task show_each_new_whisper {
    restart on outlook.has_whisper, outlook.past.size, outlook.sight

    @hides_odds = false
  }

  <section class="panel" class.at-naming={outlook.betting.is_over()}>
    <h2>"Which mask is yours?"</h2>
    <p class="muted hint">
      if outlook.guess is some(guess) {
        "Your guess is the {guess.name()}. The scores are shown as if you wore it."
      } else {
        "Try one on to make it your guess. No chips ride on it unless you name it."
      }
    </p>
    <div class="rack">
      for mask in all_masks {
        if outlook.sight.suppose(mask) is some(deal) {
          <button
            class="plain choice {mask.color().name}"
            aria-pressed={outlook.guess == mask}
            on.click={if event.click_count < 2 { on.guess(mask) }}
          >
            <MaskIcon mask={mask}/>
            <span class="sr-only">"Try on the {mask.name()}: "</span>
            <Prospect deal={deal} is_in={outlook.betting.contenders_with(player)}/>
            if @odds is some(odds) {
              <b class="odds">{words.percent(odds.probability(mask))}</b>
            }
          </button>
        } else {
          <div class="choice taken">
            <MaskIcon mask={mask}/>
            <span class="sr-only">"The {mask.name()} is "</span>
            <span class="prospect">"in sight"</span>
          </div>
        }
      }
    </div>
    <WhisperSwitch
      outlook={outlook}
      is_on={@odds is not none}
      on.flip={if outlook.has_whisper { @hides_odds = not @hides_odds } else { on.buy() }}
    />
  </section>
}

view WhisperSwitch(outlook: Outlook, is_on: Bool, on.flip) {
  live is_short = not outlook.has_whisper and not outlook.budget.can_spare(whisper_cost)

  // On a phone, the naming moves this to where a mask stood. A click on its words counts too.
  <GuardedArea class="whisper">
    <label>
      <input
        type="checkbox"
        role="switch"
        checked={is_on}
        aria-disabled={@is_short or late_clicks.are_refused}
        on.change={on.flip()}
      />
      if outlook.has_whisper {
        "Whisper me the odds (paid)"
      } else {
        "Whisper me the odds for {whisper_cost} chips"
      }
      if @is_short {
        <small>"You {words.describe_shortage(outlook.budget, "wagers")}."</small>
      }
      if outlook.whisper_warning is some(warning) {
        <small class="caution">"It {warning.name} leave you too few chips to name."</small>
      }
    </label>
  </GuardedArea>
}

view Prospect(deal: Deal, is_in: [Bool; 4]) {
  outcome = showdown.outcome(deal, is_in, player)
  verb = match outcome {
    :win => "wins"
    :tie => "ties"
    :loss => "loses"
  }

  <span class="prospect {outcome.name}">"{verb} with {deal.score(player)}"</span>
}
