// How a dance ended.
import ./dance { Dance, player }
import ./words

pub view Result(dance: Dance, on.next) {
  <section class="panel">
    <h2 class="verdict" role="status">{words.describe_showdown(dance)}</h2>
    <p class="own-mask">"You wore the " <b>{dance.deal.worn[player].name()}</b> "."</p>
    <button class="primary" on.click={on.next()}>"Next dance"</button>
  </section>
}
