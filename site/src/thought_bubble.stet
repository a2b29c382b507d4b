// One guest's belief about their own mask, as a bar for each of the nine.
import ./cast { guest_at }
import ./masks { Mask, Seat, all_masks }
import ./replay { Frame, Thought, musing, shown_score }
import ./words

const baseline = 70.0
const full_height = 58.0

pub view ThoughtBubble(frame: Frame, seat: Seat, worn: Mask) {
  thought = frame.thoughts[seat]

  <div class="thought {guest_at(seat).name}" class.speaking={frame.move?.seat == seat}>
    <b class="thinker">{guest_at(seat).title}</b>
    <p class="musing">{musing(thought.after)}</p>
    <svg viewBox="0 0 189 92" role="img" aria-label={describe_chances(thought)}>
      for mask in all_masks {
        <Column thought={thought} mask={mask} is_worn={mask == worn}/>
      }
    </svg>
    if frame.move is some(move) and move.seat == seat {
      <p class="footnote"><b>{words.announce(move)}</b></p>
    } else {
      <p class="footnote">
        "Expected score {shown_score(thought.after).to_fixed(1)}"
        <Change amount={thought.change()}/>
      </p>
    }
  </div>
}

view Column(thought: Thought, mask: Mask, is_worn: Bool) {
  (was, now) = (thought.before.probability(mask), thought.after.probability(mask))

  <g
    class={mask.color().name}
    class.truth={is_worn}
    class.seen={now == 0.0}
    transform="translate({mask.rank * 21 - 10} {baseline})"
  >
    <rect
      class="column"
      x="-8"
      y={-full_height}
      width="16"
      height={full_height}
      style.scale="1 {now}"
    />
    if now > 0.0 {
      <path class="was" d="M-8 0v{-was * full_height}h16V0"/>
      <text class="chance" y="-3" style.translate="0 {-now * full_height}px">
        {words.percent(now).replace("%", "")}
      </text>
    } else {
      <path class="cross" d="M-3-9l6 6m0-6-6 6"/>
    }
    <circle cy="11.5" r="9"/>
    <text class="number" y="16">"{mask.rank}"</text>
  </g>
}

view Change(amount: F64) {
  if amount > 0.0 { <b class="up">" ▲{amount.to_fixed(1)}"</b> }
  if amount < 0.0 { <b class="down">" ▼{amount.abs().to_fixed(1)}"</b> }
}

fn describe_chances(thought: Thought) -> Text {
  all_masks
    .map(mask => "{mask.name()}: {words.percent(thought.after.probability(mask))}")
    .join(", ")
}
