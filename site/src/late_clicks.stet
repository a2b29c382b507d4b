// The naming's buttons take the place of the wagers, and the showdown takes the place of the masks,
// often just as the player reaches for one. So for the first second of each, a control that may
// have come under their finger takes no clicks. A control asks for that by being in one of these
// views. Other controls, such as the masks, and the game's keys work at once.
import ./game { Phase }
import ./save_slot

// The phase, once it has been on show for a second, or if the page opened at it.
var settled_phase: Phase? = game.phase

task settle_after_a_second {
  restart on game.phase

  // The save may arrive after the page has opened. Nothing is drawn until then, so nobody is
  // reaching.
  if save_slot.is_loading { @settled_phase = game.phase }
  if @settled_phase == game.phase { return }
  @settled_phase = none
  await sleep(1s)
  @settled_phase = game.phase
}

// These are derived, so that a new phase is never drawn without them.
live is_phase_new = @settled_phase != game.phase
live is_phase_guarded = game.phase is :naming | :unmasked
pub live are_refused = @is_phase_guarded and @is_phase_new

// A finger that comes down in that second, or during the betting, may be lifted after it.
var pressed_too_soon = false

pub fn note_press() { @pressed_too_soon = game.phase == :betting or @is_phase_new }

// A click from the keyboard has a count of 0, and no press of its own.
fn is_late(click: PointerEvent) -> Bool {
  @are_refused or (@is_phase_guarded and @pressed_too_soon and click.click_count > 0)
}

// A button that's dimmed for that second, and isn't pressed by a late click.
pub view GuardedButton(children: view(), is_disabled: Bool = false, on.press, ...button) {
  <button
    aria-disabled={is_disabled or @are_refused}
    on.click={if not is_late(event) { on.press() }}
    ...
  >
    children()
  </button>
}

// The same for a control that isn't a button. A late click doesn't flip a switch inside it either.
pub view GuardedArea(children: view(), on.press: PointerEvent, ...div) {
  <div
    role="presentation"
    on.click={if is_late(event) { event.prevent_default() } else { on.press(event) }}
    ...
  >
    children()
  </div>
}

var has_scrolled = false

task notice_scrolling {
  run while game.phase == :unmasked

  @has_scrolled = false
  await Window.wait_for(["scroll"])
  @has_scrolled = true
}

// For controls that work at once, unless the showdown has scrolled them to where a mask stood. It
// shuts out the pointer itself, since a slider moves before there's any click to refuse.
pub view GuardedIfScrolled(children: view()) {
  <div class="guarded" class.shut={game.phase == :unmasked and @are_refused and @has_scrolled}>
    children()
  </div>
}
