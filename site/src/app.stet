import ./game
import ./stage { Stage }

view Page() {
  <div class="page dark">
    <header><h1>"The Mask You Wear"</h1></header>
    <main><div class="scene"><Stage dance={game.dance}/></div></main>
  </div>
}
