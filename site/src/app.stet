import ./game
import ./invitation { Invitation }
import ./scene { Scene }
import ./stage { Stage }

view Page() {
  <div class="page">
    <header><h1>"The Mask You Wear"</h1></header>
    <main>
      <div class="scene"><Stage scene={Scene(game.ball, game.dance.betting.moves.size)}/></div>
      <aside>
        if not game.has_begun { <Invitation on.accept={game.begin()}/> }
      </aside>
    </main>
  </div>
}
