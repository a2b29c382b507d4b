import ./ball { dance_count }
import ./game
import ./invitation { Invitation }
import ./mirror { Mirror }
import ./result { Result }
import ./scene { Scene }
import ./speech { Speech }
import ./stage { Stage }
import ./wager_bar { WagerBar }
import ./wager_list { WagerList }

view Page() {
  <div class="page">
    <header>
      <h1>"The Mask You Wear"</h1>
      <p class="progress">"Dance {game.ball.past.size + 1} of {dance_count}"</p>
    </header>
    <main>
      <div class="scene">
        <Stage scene={Scene(game.ball, game.dance.betting.moves.size)}>
          view overhead(seat) { <Speech betting={game.dance.betting} seat={seat}/> }
        </Stage>
        if game.phase == :betting {
          <div class="controls">
            <WagerBar betting={game.dance.betting} on.wager={game.wager(value)}/>
          </div>
        }
      </div>
      <aside>
        match game.phase {
          :invitation => <Invitation on.accept={game.begin()}/>
          :betting => {
            <Mirror dance={game.dance} on.guess={game.try_on(value)}/>
            <WagerList betting={game.dance.betting}/>
          }
          :unmasked => <Result dance={game.dance} on.next={game.next_dance()}/>
        }
      </aside>
    </main>
  </div>
}
