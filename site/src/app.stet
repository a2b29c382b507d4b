import icons { Icon }
import widgets/dialog
import ./ball { dance_count }
import ./game
import ./invitation { Invitation, JoinBar }
import ./mirror { Mirror }
import ./playback
import ./replay_bar { ReplayBar }
import ./result { Result }
import ./scene { Scene }
import ./speech { Speech }
import ./stage { Stage }
import ./standings { Standings }
import ./thought_bubble { ThoughtBubble }
import ./truth_chart { TruthChart }
import ./wager_bar { WagerBar }
import ./wager_list { WagerList }

var shows_standings = false

fn go_on() {
  if game.ball.is_over() { @shows_standings = true } else { game.next_dance() }
}

action restart() {
  skip if running

  if game.phase != :invitation and not game.ball.is_over() {
    is_sure = await dialog.confirm(
      "Leave this ball?",
      detail: "Everyone's chips go back to where they began.",
      accept: "Leave",
      decline: "Keep dancing",
    )
    if not is_sure { return }
  }

  game.start_over()
  @shows_standings = false
}

view Page() {
  <div class="page">
    <header>
      <h1>"The Mask You Wear"</h1>
      <p class="progress">"Dance {game.ball.past.size + 1} of {dance_count}"</p>
      <button class="ghost" aria-label="Standings" on.click={@shows_standings = true}>
        <Icon name={icons.crown}/><span class="wide-only">"Standings"</span>
      </button>
    </header>
    <main><Floor/><Sidebar/></main>
    if @shows_standings {
      <Standings ball={game.ball} on.close={@shows_standings = false} on.restart={restart()}/>
    }
    <dialog.ConfirmDialog/>
  </div>
}

view Floor() {
  <div class="scene">
    <Stage scene={Scene(game.ball, playback.move_count)}>
      view overhead(seat) {
        if playback.frame is some(frame) {
          <ThoughtBubble frame={frame} seat={seat} worn={game.dance.deal.worn[seat]}/>
        } else {
          <Speech betting={game.dance.betting} seat={seat}/>
        }
      }
    </Stage>
    <div class="controls">
      match game.phase {
        :invitation => <JoinBar on.join={game.begin()}/>
        :betting => <WagerBar betting={game.dance.betting} on.wager={game.wager(value)}/>
        :unmasked => <ReplayBar/>
      }
    </div>
  </div>
}

view Sidebar() {
  <aside>
    match game.phase {
      :invitation => <Invitation/>
      :betting => {
        <Mirror dance={game.dance} on.guess={game.try_on(value)}/>
        <WagerList betting={game.dance.betting}/>
      }
      :unmasked => {
        <Result dance={game.dance} is_last={game.ball.is_over()} on.next={go_on()}/>
        <TruthChart
          frames={playback.frames}
          deal={game.dance.deal}
          position={playback.move_count}
          on.seek={playback.seek(value)}
        />
      }
    }
  </aside>
}
