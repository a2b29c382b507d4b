import ./ball { Ball }
import ./betting { Wager }
import ./dance { player }
import ./helpers { moments_of_a_ball }

fn scene_of(deal: Deal, wagers: [Wager], guess: Mask?, has_chosen: Bool) -> Scene {
  var ball = Ball(deal)
  ball.set_guess(guess)
  for wager in wagers { _ = ball.play(ball.dance.betting.turn else break, wager) }
  if has_chosen { _ = ball.make_namings([none; 4]) }
  Scene(Outlook(ball), none)
}

test "your own mask changes nothing until the showdown" (
  deal: Deal,
  other: Mask,
  wagers: List<Wager>,
  guess: Mask?,
  has_chosen: Bool,
) {
  swapped = deal.sight(player).suppose(other) else return
  shown = scene_of(deal, wagers, guess, has_chosen)
  if shown.is_unmasked() {
    expect shown.places[player].mask == deal.worn[player]
  } else {
    expect shown == scene_of(swapped, wagers, guess, has_chosen)
  }
}

test "the table shows the real masks, purses and dish, and a replay shows them as they were" (
  seed: u64,
) {
  moments = moments_of_a_ball(seed)
  for then in moments {
    (betting, deal) = (then.dance.betting, then.dance.deal)
    finished = moments.last_where(it => it.past.size == then.past.size) else panic("then is one")

    // The replay has no step for the naming, since its last step is the showdown.
    for ball in [then, if then.dance.is_at_naming() { then } else { finished }] {
      scene = Scene(Outlook(ball), betting.moves.size)
      places = scene.places

      // A replay counts the whisper as paid before the first wager.
      early = if ball.dance.has_whisper and not then.dance.has_whisper { 2 } else { 0 }
      expect scene.dish == then.dance.chips_in_dish() + early
      expect places.map(place => place.purse)
        == [then.purse(0) - early, then.purse(1), then.purse(2), then.purse(3)]
      expect places.sum(place => place.chips) == betting.pot()
      expect places[1..].all(place => place.mask == deal.worn[place.seat])
    }
  }
}
