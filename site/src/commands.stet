// What the player can ask of the page, and the keys that ask it.
import widgets/dialog
import widgets/shortcuts { Command }
import ./betting { Wager }
import ./game
import ./host { Choice }
import ./playback

pub type Overlay = rules | standings
pub type Request = wager(Wager) | choose(Choice) | step(Int) | play_or_pause | go_on | open(Overlay)

pub const all: List<Command<Request>> = [
  Command { id: Request.wager(:raise), label: "Raise", keys: "r" },
  Command { id: Request.wager(:stay), label: "Stay", keys: "s" },
  Command { id: Request.wager(:withdraw), label: "Withdraw", keys: "w" },
  Command { id: Request.choose(:name), label: "Name the mask you're trying on", keys: "m" },
  Command { id: Request.choose(:pass), label: "Pass the naming", keys: "x" },
  Command { id: Request.step(-1), label: "Replay the previous wager", keys: "left" },
  Command { id: Request.step(1), label: "Replay the next wager", keys: "right" },
  Command { id: Request.play_or_pause, label: "Play or pause the replay", keys: "p" },
  Command { id: Request.go_on, label: "Go on to the next dance", keys: "n" },
  Command { id: Request.open(:rules), label: "Show these rules", keys: "?" },
]

pub var overlay: Overlay? = none
var listener = shortcuts.Listener()

pub fn hear_key(key: KeyEvent) {
  request = @listener.press(key, all) else return

  // A held key may run through the replay, but mustn't wager turn after turn.
  if not key.repeat or request is :step(_) { run(request) }
}

pub fn run(request: Request) {
  match request {
    :wager(choice) => game.wager(choice)
    :choose(choice) => game.choose(choice)
    :step(by) => if game.phase == :unmasked { playback.step(by) }
    :play_or_pause => if game.phase == :unmasked { playback.toggle() }
    :go_on => go_on()
    :open(wanted) => @overlay = wanted
  }
}

fn go_on() {
  if game.outlook.is_over {
    @overlay = :standings
  } else if game.phase == :unmasked {
    game.next_dance()
    Window.scroll_into_view("masthead")
  }
}

pub fn close_overlay() { @overlay = none }

pub action restart() {
  skip if running

  if game.phase != :invitation and not game.outlook.is_over {
    is_sure = await dialog.confirm(
      "Leave this ball?",
      detail: "Everyone's chips go back to where they began.",
      accept: "Leave",
      decline: "Keep dancing",
    )
    if not is_sure { return }
  }

  game.start_over()
  close_overlay()
}
