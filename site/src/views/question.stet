// Asks where a hidden vehicle has got to.
import ../game
import ../rules/guess { Query }
import ./units { whole_meters }

// Its children say how to answer.
pub view Question(query: Query, children: view()) {
  live distance = game.marker else query.start

  <section class="note prompt tight">
    <h2>"Where's the {query.vehicle.name()} now?"</h2>
    <p>children()</p>
    // The slider counts down toward the ducks, so that it runs the same way as the road.
    <input
      type="range"
      autofocus
      aria-label="Your guess"
      aria-valuetext="{whole_meters(@distance)} from the ducks"
      min={-query.room.to / 1000}
      max={-query.room.from / 1000}
      value={-@distance / 1000}
      on.input={game.move_marker(-value * 1000)}
      on.keydown.enter={game.confirm_guess()}
      on.keydown.space.prevent={game.confirm_guess()}
    />
    <footer>
      <button class="primary" disabled={game.marker is none} on.click={game.confirm_guess()}>
        "It's there"
      </button>
      <button class="ghost" on.click={game.skip_guess()}>"No idea"</button>
    </footer>
  </section>
}
