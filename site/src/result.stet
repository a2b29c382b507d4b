// How a dance ended.
import ./dance { Dance, player }
import ./dish { whisper_cost }
import ./late_clicks { GuardedButton }
import ./naming_result { NamingResult }
import ./words

pub view Result(dance: Dance, is_last: Bool, on.next) {
  // The faces and the replay are at the top of the page, and the masks may have been far below.
  task show_the_unmasking {
    restart on dance

    Window.scroll("html", 0, 0)
  }

  <section class="panel result">
    <h2 class="verdict" role="status">{words.describe_showdown(dance)}</h2>
    <p class="own-mask">
      "You wore the " <b>{dance.deal.worn[player].name()}</b> {judge_guess(dance)}
    </p>
    <div class="dock">
      <GuardedButton class="primary" on.press={on.next()}>
        if is_last { "See who won the night" } else { "Next dance" }
      </GuardedButton>
    </div>
    if dance.naming is :made(_) { <NamingResult dance={dance}/> }
    if dance.has_whisper {
      <p>"You paid {whisper_cost} chips into the dish for the whisper."</p>
    }
  </section>
}

fn judge_guess(dance: Dance) -> Text {
  guess = dance.guess else return "."
  if dance.is_guess_right() {
    ", just as you guessed!"
  } else {
    ", though you guessed the {guess.name()}."
  }
}
