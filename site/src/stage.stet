// The four guests in the ballroom.
import ./ballroom { Ballroom }
import ./cast { guest_at }
import ./dance { Dance, player }
import ./masks { all_seats }
import ./portrait { Portrait }

pub view Stage(dance: Dance) {
  <div class="room">
    <Ballroom/>
    <div class="guests">
      for seat in all_seats {
        <div class="guest">
          <Portrait
            guest={guest_at(seat)}
            mask={if seat == player { none } else { dance.deal.worn[seat] }}
          />
        </div>
      }
    </div>
  </div>
}
