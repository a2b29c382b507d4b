// Where the browser keeps the ball. The save holds the player's mask, so package.stet lets only
// `game` read or write it.
import json
import page { StorageArea }
import storage
import ./ball { Ball }
import ./dice
import ./saved { SavedBall }

const save_key = "ball"

// Only this area outlasts a crash.
live own_slot = storage.slot(save_key, SavedBall {}, area: :unsent)

// Earlier releases saved here, and their tabs still may.
live earlier_slot = storage.slot(save_key, SavedBall {}, area: :local)

// An earlier release's save is used until this one has its own, even one that can't be read.
fn area_in_use() -> StorageArea {
  claim result == if Storage.get(:unsent, save_key) returned none { :local } else { :unsent }

  if Storage.get(:unsent, save_key) is none { :local } else { :unsent }
}

// A live value can't ask the storage, so it's asked as the page opens. If this release saves after
// that, `own_slot` finds it.
var area_at_opening = area_in_use()

// The save as this tab last heard of it, which has no dances if there's none to read.
pub live contents = @own_slot.found
  else if @area_at_opening == :local { @earlier_slot.value } else { SavedBall {} }

// Nothing calls this, which would be a `proof fn` if one could name a live value.
pub fn its_own_save_hides_an_earlier_one() {
  claim if @own_slot.found is some(own) {
    @contents == own
  } else {
    @contents == if @area_at_opening == :local { @earlier_slot.value } else { SavedBall {} }
  }
}

// What a crash has taken comes back a moment after the page opens, unless it's saved over first. So
// nothing is shown or played until then.
pub var is_loading = true

task wait_for_the_save {
  // There's no such file, but the answer waits its turn behind what's being put back.
  _ = await Storage.get_file(save_key)
  @is_loading = false
}

// A browser whose disk never answers mustn't leave the page blank.
task give_up_waiting {
  run while @is_loading

  await sleep(10s)
  @is_loading = false
}

// Catching up drops a rival's wager, so she has to make it again, even if the betting is the same.
pub var times_caught_up = 0

// If another tab has played on unheard, its ball stands, and this tab catches up with it.
// `slot.change` would do that too, but no claim in `game` can be proved of a function that calls
// it.
pub fn save(changed: Ball) {
  // What's stored is the whole ball, as it was handed over, or else just what another tab stored.
  claim missed_save.calls.size == 1
  claim store.calls.size == 1
  claim before store(stored) {
    any missed_save() returned newer { stored == (newer else SavedBall.from(changed)) }
  }

  dice.bring_here()
  if missed_save() is some(newer) {
    store(newer)
    @times_caught_up += 1
  } else {
    store(SavedBall.from(changed))
  }
}

// A claim doesn't see what a slot writes, so it asks about the calls of this instead.
fn store(whole: SavedBall) { @own_slot.set(whole) }

// What another tab has saved, if this one hasn't heard of it yet.
fn missed_save() -> SavedBall? {
  claim if result is some(newer) {
    newer != @contents
      and last Storage.get(_, save_key) returned some(text)
      and json.try_decode<SavedBall>(text) == newer
  }

  // An earlier release's tab can't undo what this one has saved.
  claim before Storage.get(area, _) {
    area == :unsent or (area == :local and Storage.get(:unsent, save_key) returned none)
  }

  // After a save that failed, it's the storage that is behind.
  if @own_slot.has_failed { return none }
  text = try Storage.get(area_in_use(), save_key)
  stored = try json.try_decode<SavedBall>(text)
  if stored == @contents { none } else { stored }
}
