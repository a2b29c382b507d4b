// When each rival wagers. No claim can see a `sleep`, so the pauses are kept here, where the ball
// can't be read. Like the views, this file knows only what the player does.
import ./dance { player }
import ./dice
import ./game
import ./save_slot

live betting = game.outlook.betting

task let_rivals_wager {
  run while game.phase == :betting and not save_slot.is_loading

  // If two tabs take the dice at once, a whole pause is time enough to hear which has kept them.
  restart on @betting, dice.are_here, save_slot.times_caught_up

  // A wager can't be taken back and rolled again.
  claim game.take_rival_turn.calls.size <= 1
  claim if game.take_rival_turn called { old dice.are_here }

  seat = @betting.turn else return
  if seat == player { return }

  if not dice.are_here {
    // If she hasn't wagered by then, the tab that had them is closed or asleep.
    await sleep(3s)
    dice.bring_here()
    return
  }

  // The pauses are for the player to read the wagers by, so they shorten once the player is out.
  await sleep(if @betting.is_in[player] { 1300ms } else { 750ms })
  game.take_rival_turn()
}
