// The showdown takes the place of the masks, often just as the player reaches for one. So for its
// first second, whatever stands there takes no clicks.
import ./game

// This is true through the betting and the naming too, so that the showdown is never drawn without
// it.
pub var are_likely = false

// A finger that comes down in that second may be lifted after it.
var pressed_too_soon = false

task allow_for_reaching {
  restart on game.phase

  if game.phase == :unmasked { await sleep(1s) }
  @are_likely = game.phase is :betting | :naming
}

pub fn note_press() { @pressed_too_soon = @are_likely }

// A click from the keyboard has a count of 0, and no press of its own.
pub fn is_for_a_mask(click: PointerEvent) -> Bool {
  @are_likely or (@pressed_too_soon and click.click_count > 0)
}
