// Where the replay has got to.
import ./game
import ./replay { Frame, frames_of }

const frame_time = 3500ms

// This is none for a moment after the showdown, while the masks come off and the pot is paid.
pub var position: Int? = none
pub var is_playing = false

live finished_dance = game.outlook.unmasked
pub live frames: List<Frame> = @finished_dance.map(frames_of) else []
pub live frame: Frame? = if @position is some(at) { @frames.get(at) } else { none }
pub live last_position = max(@frames.size - 1, 0)

task start_after_showdown {
  restart on @finished_dance

  @position = none
  @is_playing = @finished_dance is not none
}

task advance {
  run while @is_playing

  while @position != @last_position {
    await sleep(frame_time)
    @position = (@position else -1) + 1
  }

  @is_playing = false
}

pub fn seek(to: Int) {
  @is_playing = false
  @position = to.clamp(0, @last_position)
}

pub fn step(by: Int) { seek((@position else -1) + by) }

pub fn toggle() {
  @is_playing = not @is_playing
  if @is_playing and (@position is none or @position == @last_position) { @position = 0 }
}
