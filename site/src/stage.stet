// The four guests in the ballroom.
import ./ballroom { Ballroom }
import ./cast { guest_at }
import ./dance { player }
import ./gaming_table { GamingTable }
import ./masks { Seat }
import ./portrait { Mood, Portrait }
import ./scene { Scene }

// `overhead` draws what a guest is saying or thinking.
pub view Stage(scene: Scene, overhead: view(Seat), beside_dish: view()) {
  <div class="room">
    <Ballroom/>
    <div class="overheads {scene.act.name}">
      for place in scene.places { <div>overhead(place.seat)</div> }
    </div>
    <div class="guests">
      for place in scene.places {
        <div
          class="guest"
          class.lit={scene.is_lit(place.seat)}
          class.withdrawn={not scene.betting.is_in[place.seat]}
        >
          <Portrait
            guest={guest_at(place.seat)}
            mask={place.mask}
            is_guess={place.seat == player and place.mask is not none and not scene.is_unmasked()}
            mood={mood_of(scene, place.seat)}
            gaze={((scene.watched() else place.seat) - place.seat).clamp(-1, 1)}
          />
        </div>
      }
    </div>
  </div>
  <GamingTable scene={scene}>beside_dish()</GamingTable>
}

// A face gives away no more than the wagers do.
fn mood_of(scene: Scene, seat: Seat) -> Mood {
  if scene.has_won(seat) { return :glad }
  if scene.is_paid_out or not scene.betting.is_in[seat] { return :glum }
  if scene.betting.last_move_by(seat)?.wager == :raise { :sly } else { :calm }
}
