// The naming's buttons take the place of the wagers, and the showdown takes the place of the masks,
// often just as the player reaches for one. So for the first second of each, whatever stands there
// takes no clicks.
import ./game { Phase }
import ./save_slot

// The phase, once it has been on show for a second, or if the page opened at it.
var settled_phase: Phase? = game.phase

// This is derived, so that a new phase is never drawn without it.
pub live are_likely = game.phase == :betting or @settled_phase != game.phase

// A finger that comes down in that second, or during the betting, may be lifted after it.
var pressed_too_soon = false

task allow_for_reaching {
  restart on game.phase

  if save_slot.is_loading { @settled_phase = game.phase }
  if @settled_phase == game.phase { return }
  @settled_phase = none
  await sleep(1s)
  @settled_phase = game.phase
}

// If the showdown has had to scroll the page, any control may have come to stand where a mask did.
var has_scrolled = false
pub live may_land_anywhere = game.phase == :unmasked and @are_likely and @has_scrolled

task notice_scrolling {
  run while game.phase == :unmasked

  @has_scrolled = false
  await Window.wait_for(["scroll"])
  @has_scrolled = true
}

pub fn note_press() { @pressed_too_soon = @are_likely }

// A click from the keyboard has a count of 0, and no press of its own.
pub fn is_stray(click: PointerEvent) -> Bool {
  @are_likely or (@pressed_too_soon and click.click_count > 0)
}
