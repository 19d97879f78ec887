import ./game
import ./views/stage { Picture }

view Page() {
  <main>
    <h1>"Ducklings and the Hedge"</h1>
    <Picture/>
    <button on.click={game.start_on(:dawn)}>"Start"</button>
    <button disabled={not game.play.can_call()} on.click={game.call()}>"Go!"</button>
  </main>
}
