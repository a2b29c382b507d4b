// The wagers of a dance, in order.
import ./betting { Betting }
import ./words

pub view WagerList(betting: Betting) {
  <section class="panel">
    <h2>"The wagers"</h2>
    if betting.moves.is_empty() {
      <p class="muted">"{words.does(betting.opener, "speak")} first."</p>
    }
    <div class="scroller">
      <ol class="wager-list" aria-live="polite">
        for i, move in betting.moves key i {
          <li class={move.wager.name}>{words.describe_move(move)}</li>
        }
      </ol>
    </div>
  </section>
}
