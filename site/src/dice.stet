// Which tab rolls for the rivals. If every tab did, each would save its own answer. So only one has
// the dice, which is the last to have been opened or played in.
import page
import storage

var this_tab = page.uuid()
live holder = storage.slot("dice_holder", "", shows_notice: false)
pub live are_here = @holder.value == @this_tab

pub fn bring_here() { @holder.set(@this_tab) }

task bring_here_on_opening { bring_here() }

// A rival's pause goes by this, so no mask may have a say in it. Nothing calls this function, which
// would be a `proof fn` if one could name a live value.
pub fn only_the_holder_has_the_dice() {
  claim @are_here == (@holder.value == @this_tab)
}
