// Each guest's latest wager, said aloud.
import ./betting { Betting }
import ./masks { Seat }
import ./words

pub view Speech(betting: Betting, seat: Seat) {
  if betting.last_move_by(seat) is some(move) {
    <p
      class="speech {move.wager.name}"
      class.earlier={betting.moves.last()?.seat != seat}
      key={betting.moves.count(other => other.seat == seat)}
    >
      <b>{words.announce(move)}</b>
      <i class="wide-only">{words.remark_for(move)}</i>
    </p>
  }
}
