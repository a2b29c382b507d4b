import ./ball { Ball }
import ./betting { Wager }
import ./dance { player }

fn scene_of(deal: Deal, wagers: [Wager], guess: Mask?) -> Scene {
  var ball = Ball(deal)
  ball.set_guess(guess)
  for wager in wagers { _ = ball.play(ball.dance.betting.turn else break, wager) }
  Scene(Outlook(ball), ball.dance.betting.moves.size)
}

test "your own mask changes nothing until the showdown" (
  deal: Deal,
  other: Mask,
  wagers: List<Wager>,
  guess: Mask?,
) {
  swapped = deal.sight(player).suppose(other) else return
  shown = scene_of(deal, wagers, guess)
  if shown.is_unmasked {
    expect shown.places[player].mask == deal.worn[player]
  } else {
    expect shown == scene_of(swapped, wagers, guess)
  }
}
