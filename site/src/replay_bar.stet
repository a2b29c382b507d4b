// The replay's commentary and controls.
import icons { Icon }
import ./playback
import ./replay { Frame }
import ./words

pub view ReplayBar(verdict: Str) {
  // The showdown's caption comes first, and then each frame's.
  live headings = ["The showdown"] + playback.frames.map(heading_of)
  live comments = ["{verdict}. But what was everyone thinking?"]
    + playback.frames.map(frame => frame.commentary())
  live shown = playback.position - playback.at_showdown

  <div class="bar">
    <div class="caption" aria-live={if playback.is_playing { "off" } else { "polite" }}>
      <h2><OneOf texts={@headings} shown={@shown}/></h2>
      <p><OneOf texts={@comments} shown={@shown}/></p>
    </div>
    <Transport position={playback.marked_position}/>
  </div>
}

fn heading_of(frame: Frame) -> Text { frame.move.map(words.describe_move) else "Before any wager" }

// Shows one of the texts, in room enough for any of them, so that nothing moves when it changes.
view OneOf(texts: [Text], shown: Int) {
  <span class="one-of">
    if texts.get(shown) is some(text) { <span>{text}</span> }
    for i, text in texts key i { <span class="spacer" data-text={text}></span> }
  </span>
}

view Transport(position: Int) {
  live counts = List.filled_by(playback.last_position + 1, i => "{i} of {playback.last_position}")

  <div class="transport">
    <button
      class="icon"
      aria-label="Previous wager"
      data-tip="Previous wager"
      on.click={playback.step(-1)}
    >
      <Icon name={icons.chevron_left}/>
    </button>
    <button
      class="icon"
      aria-label={if playback.is_playing { "Pause" } else { "Play" }}
      on.click={playback.toggle()}
    >
      <Icon name={if playback.is_playing { icons.pause } else { icons.play }}/>
    </button>
    <button class="icon" aria-label="Next wager" data-tip="Next wager" on.click={playback.step(1)}>
      <Icon name={icons.chevron_right}/>
    </button>
    <span class="count"><OneOf texts={@counts} shown={position}/></span>
    <input
      type="range"
      aria-label="Wager to replay"
      min="0"
      max={playback.last_position}
      value={position}
      on.input={playback.seek(value)}
    />
  </div>
}
