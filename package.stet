stet 56 sha384:658c0ceddce032c2ec93ad0d6c2df790ca35b82e3f3ce2910de0543e517042ed50e513aa28f6096ac7d51be6bb79e9c1

// The sites that the page may load from or send to. It checks each address against this as it runs (stet doc NEEDS, Pages).
limits site
  may connect to self

  // The save holds the player's mask, so no view may read it.
  only site/src/save_slot, site/src/dice may use Storage
  only site/src/game may use site/src/save_slot.stet except site/src/save_slot.is_loading, site/src/save_slot.times_caught_up

  // Nor may one take the dice from another tab.
  only site/src/save_slot, site/src/rivals may use site/src/dice.stet

ui site/
