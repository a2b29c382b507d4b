import ./ball { dance_count }
import ./game
import ./invitation { Invitation, JoinBar }
import ./mirror { Mirror }
import ./playback
import ./replay_bar { ReplayBar }
import ./result { Result }
import ./scene { Scene }
import ./speech { Speech }
import ./stage { Stage }
import ./thought_bubble { ThoughtBubble }
import ./truth_chart { TruthChart }
import ./wager_bar { WagerBar }
import ./wager_list { WagerList }

view Page() {
  <div class="page">
    <header>
      <h1>"The Mask You Wear"</h1>
      <p class="progress">"Dance {game.ball.past.size + 1} of {dance_count}"</p>
    </header>
    <main><Floor/><Sidebar/></main>
  </div>
}

view Floor() {
  <div class="scene">
    <Stage scene={Scene(game.ball, playback.move_count)}>
      view overhead(seat) {
        if playback.frame is some(frame) {
          <ThoughtBubble frame={frame} seat={seat} worn={game.dance.deal.worn[seat]}/>
        } else {
          <Speech betting={game.dance.betting} seat={seat}/>
        }
      }
    </Stage>
    <div class="controls">
      match game.phase {
        :invitation => <JoinBar on.join={game.begin()}/>
        :betting => <WagerBar betting={game.dance.betting} on.wager={game.wager(value)}/>
        :unmasked => <ReplayBar/>
      }
    </div>
  </div>
}

view Sidebar() {
  <aside>
    match game.phase {
      :invitation => <Invitation/>
      :betting => {
        <Mirror dance={game.dance} on.guess={game.try_on(value)}/>
        <WagerList betting={game.dance.betting}/>
      }
      :unmasked => {
        <Result dance={game.dance} on.next={game.next_dance()}/>
        <TruthChart
          frames={playback.frames}
          deal={game.dance.deal}
          position={playback.move_count}
          on.seek={playback.seek(value)}
        />
      }
    }
  </aside>
}
