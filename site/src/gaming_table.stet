// The table in front of the guests, with its chips, its place cards and the dish.
import icons { Icon }
import ./cast { guest_at }
import ./masks { Seat }
import ./scene { Place, Scene }

// The children stand beside the dish.
pub view GamingTable(scene: Scene, children: view()) {
  <div class="cloth">
    <Chips scene={scene}/>
    <div class="cards">
      for place in scene.places { <PlaceCard scene={scene} place={place}/> }
    </div>
    <Dish chips={scene.dish}>children()</Dish>
  </div>
}

view Dish(chips: Size, children: view()) {
  <p class="dish">
    <svg viewBox="-42 -14 84 28" aria-hidden="true">
      <path d="M-40 0q4 13 40 13T40 0Z" fill="#8d93a3"/>
      <ellipse rx="40" ry="9" fill="#e4e7ef"/>
      <ellipse rx="33" ry="6" fill="#aab0bf"/>
      // A heap of nine stands for any more.
      for i in 0..min(chips, 9) {
        <ellipse
          cx={(i * 4 + 2) % 9 * 5 - 20}
          cy={1 - i / 3 * 4}
          rx="9"
          ry="3.5"
          fill="#f0cd73"
          stroke="#a67c22"
        />
      }
    </svg>
    <span>"Silver dish " <b>{chips}</b></span>
    children()
  </p>
}

view PlaceCard(scene: Scene, place: Place) {
  <div class="place" class.lit={scene.is_lit(place.seat)}>
    <span class="wagered">{describe_chips(scene, place)}</span>
    <h2>{guest_at(place.seat).title}</h2>
    <span class="habit">{guest_at(place.seat).habit}</span>
    <span class="figures">
      <span><span class="wide-only">"Score "</span><b class="score">{place.score}</b></span>
      <span>
        <Icon name={icons.coins}/>
        <span class="sr-only">"Purse "</span>
        <b class="purse">{place.purse}</b>
      </span>
    </span>
  </div>
}

fn describe_chips(scene: Scene, place: Place) -> Text {
  if scene.has_won(place.seat) { return "takes {place.chips}" }
  paid = scene.betting.paid[place.seat]
  if not scene.betting.is_in[place.seat] { return "out for {paid}" }
  if scene.is_paid_out { "loses {paid}" } else { "in for {paid}" }
}

data Chip { key id: Text, x: Int, y: Int }

// A chip is known by who wagered it, so at the showdown the same chips slide over to the winner.
fn lay_out(scene: Scene) -> List<Chip> {
  ids = scene.places.flat_map(
    place => List.filled_by(scene.betting.paid[place.seat], i => "{place.seat}-{i}")
  )
  spots = scene.places.flat_map(place => stack_up(place.seat, place.chips))
  List.filled_by(spots.size, i => Chip { id: ids[i], x: spots[i].0, y: spots[i].1 })
}

fn stack_up(seat: Seat, count: Int) -> List<(Int, Int)> {
  height = max(4, count.ceil_div(6))
  left = 125 + seat * 250 - (count.ceil_div(height) - 1) * 19
  List.filled_by(count, i => (left + i / height * 38, 34 + i / height % 2 * 5 - i % height * 6))
}

view Chips(scene: Scene) {
  <svg class="chips" viewBox="0 0 1000 54" aria-hidden="true">
    for chip in lay_out(scene) {
      <g class="coin" style.translate="{chip.x}px {chip.y}px">
        <path d="M-17 0v5a17 7 0 0 0 34 0v-5Z" fill="#a67c22"/>
        <ellipse rx="17" ry="7" fill="#f0cd73"/>
        <ellipse rx="11" ry="4" fill="none" stroke="#b98f33"/>
      </g>
    }
  </svg>
}
