// How much chance each guest gave to the mask that they really wore, wager by wager.
import ./betting { Wager }
import ./cast { guest_at }
import ./late_clicks { GuardedArea }
import ./masks { Deal, Seat, all_seats }
import ./replay { Frame }
import ./words

const width = 300.0
const left = 36.0
const right = 290.0
const top = 10.0
const bottom = 170.0

pub view TruthChart(frames: [Frame], deal: Deal, position: Int, on.seek: Int) {
  if position >= frames.size { return }

  spacing = (right - left) / F64(frames.size - 1)

  <section class="panel">
    <h2>"Who saw through their mask?"</h2>
    <p class="muted">
      "A bubble's bars are the percent chance of each mask, dashed as they were before the wager. "
      "The circled mask is the true one, and here is how its chance moved. "
      "Yours is what the wagers suggested, whatever you guessed."
    </p>
    // The legend has the same figures, and the slider seeks for those with no pointer.
    <GuardedArea on.press={on.seek(position_under(value, frames.size - 1))}>
      <svg class="chart" viewBox="0 0 {width} 194" role="presentation">
        for level in [0.0, 0.5, 1.0] key words.percent(level) {
          <path class="grid" d="M{left} {height_of(level)}H{right}"/>
          <text class="level" x={left - 7.0} y={height_of(level) + 3.5}>
            {words.percent(level)}
          </text>
        }
        <path class="cursor" d="M{left + F64(position) * spacing} {top}V{bottom}"/>
        for i, frame in frames key i {
          move = frame.move else continue
          <text class="wager {guest_at(move.seat).name}" x={left + F64(i) * spacing} y="187">
            {sign_of(move.wager)}
          </text>
        }
        for seat in all_seats {
          heights = frames.map(frame => height_of(insight(frame, deal, seat)))
          <g class={guest_at(seat).name}>
            <polyline points={points_along(heights, spacing)}/>
            <circle cx={left + F64(position) * spacing} cy={heights[position]} r="4.5"/>
          </g>
        }
      </svg>
    </GuardedArea>
    <p class="muted signs">
      for wager in Wager.all { <span>"{sign_of(wager)} {wager.name}"</span> }
    </p>
    <Legend frame={frames[position]} deal={deal}/>
  </section>
}

view Legend(frame: Frame, deal: Deal) {
  <ul class="legend">
    for seat in all_seats {
      <li class={guest_at(seat).name}>
        "{guest_at(seat).title} " <b>{words.percent(insight(frame, deal, seat))}</b>
      </li>
    }
  </ul>
}

fn insight(frame: Frame, deal: Deal, seat: Seat) -> F64 {
  frame.thoughts[seat].after.probability(deal.worn[seat])
}

fn position_under(pointer: PointerEvent, last: Int) -> Int {
  across = (pointer.x * width / pointer.width - left) / (right - left)
  (across * F64(last)).round().to_int_clamped(0, last)
}

fn height_of(probability: F64) -> F64 { bottom - probability * (bottom - top) }

fn points_along(heights: [F64], spacing: F64) -> Text {
  points = List.filled_by(
    heights.size,
    i => "{(left + F64(i) * spacing).to_fixed(1)},{heights[i].to_fixed(1)}",
  )
  points.join(" ")
}

table sign_of(wager: Wager) -> Str {
  :raise    => "▲"
  :stay     => "●"
  :withdraw => "✕"
}
