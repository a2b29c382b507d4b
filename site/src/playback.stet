// Where the replay has got to.
import ./game
import ./replay { Frame, frames_of }

const frame_time = 3500ms

// The showdown comes just before the first frame, while the masks come off and the pot is paid.
pub const at_showdown = -1

pub var position: Int = at_showdown
pub var is_playing = false

live finished_dance = game.outlook.unmasked
pub live frames: List<Frame> = @finished_dance.map(frames_of) else []
pub live frame: Frame? = @frames.get(@position)
pub live last_position = max(@frames.size - 1, 0)

// The slider, its count and the chart have no place for the showdown, and rest at the first frame.
pub live marked_position = max(@position, 0)

task start_after_showdown {
  restart on @finished_dance

  @position = at_showdown
  @is_playing = @finished_dance is not none
}

task advance {
  run while @is_playing

  while @position != @last_position {
    await sleep(frame_time)
    @position += 1
  }

  @is_playing = false
}

pub fn seek(to: Int) {
  @is_playing = false
  @position = to.clamp(0, @last_position)
}

pub fn step(by: Int) { seek(@position + by) }

pub fn toggle() {
  @is_playing = not @is_playing
  if @is_playing and (@position == at_showdown or @position == @last_position) { @position = 0 }
}
