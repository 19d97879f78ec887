// The cards that say what to do next on a road.
import ../game
import ../rules/guess { Query }
import ../scroll
import ./question { Question }
import ./units { seconds }

pub view Welcome() {
  <section class="note prompt" on.mount={scroll.to_top()}>
    <h2>{game.level.title} <small>" {game.level.far_lane + 1} lanes"</small></h2>
    <p>
      "Watch the traffic until the hedge hides it, and pick a gap for the whole brood. They need "
      <strong>{seconds(game.shown.round.brood.time_in(game.level.far_lane).to)}</strong>
      " to get over."
    </p>
    <footer><button class="primary" autofocus on.click={game.start()}>"Start"</button></footer>
  </section>
}

pub view Lookout() {
  live can_call = game.shown.can_call()

  <section class="note prompt" on.mount={scroll.to_top()}>
    <h2>
      if @can_call { "Pick your moment" } else { "Watch the road…" }
    </h2>
    <p>
      if @can_call {
        "Press Space, or tap the picture. Hidden vehicles keep their speed."
      } else {
        "The brood is lining up. Keep track of what goes behind the hedge."
      }
    </p>
    <footer>
      // A click comes only when the button is let go, which could be too late. The rest of the
      // press is prevented, or it would take the focus from the question that follows.
      <button
        class="primary"
        disabled={not @can_call}
        autofocus={@can_call}
        on.pointerdown.prevent={if event.button == 0 { game.call() }}
        on.click={game.call()}
      >
        "Go!"
      </button>
      if @can_call {
        <span role="timer">"{game.shown.seconds_left()} s left"</span>
      }
    </footer>
  </section>
}

pub view RoadQuestion(query: Query) {
  <Question key={query.vehicle} query={query}>
    "Time is frozen. Drag it, or use the arrow keys."
  </Question>
}

pub view UnderWay() {
  <section class="note prompt">
    <h2>"Come along, everyone"</h2>
    <p>"Now you can see through the hedge."</p>
  </section>
}
