// The replay's commentary and controls.
import icons { Icon }
import ./playback
import ./words

pub view ReplayBar(verdict: Str) {
  <div class="bar">
    <div class="caption" aria-live={if playback.is_playing { "off" } else { "polite" }}>
      if playback.frame is some(frame) {
        <h2>{frame.move.map(words.describe_move) else "Before any wager"}</h2>
        <p>{frame.commentary()}</p>
      } else {
        <h2>"The showdown"</h2>
        <p>"{verdict}. But what was everyone thinking?"</p>
      }
    </div>
    <Transport position={playback.position else 0}/>
  </div>
}

view Transport(position: Int) {
  <div class="transport">
    <button
      class="icon"
      aria-label="Previous wager"
      data-tip="Previous wager"
      on.click={playback.step(-1)}
    >
      <Icon name={icons.chevron_left}/>
    </button>
    <button
      class="icon"
      aria-label={if playback.is_playing { "Pause" } else { "Play" }}
      on.click={playback.toggle()}
    >
      <Icon name={if playback.is_playing { icons.pause } else { icons.play }}/>
    </button>
    <button class="icon" aria-label="Next wager" data-tip="Next wager" on.click={playback.step(1)}>
      <Icon name={icons.chevron_right}/>
    </button>
    <span class="count">"{position} of {playback.last_position}"</span>
    <input
      type="range"
      aria-label="Wager to replay"
      min="0"
      max={playback.last_position}
      value={position}
      on.input={playback.seek(value)}
    />
  </div>
}
