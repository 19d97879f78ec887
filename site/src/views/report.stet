// What came of the call.
import ../game
import ../rules/guess { Guess }
import ../rules/outcome { Outcome, outcome_of }
import ../rules/play { Play }
import ../rules/stars { Star, stars_for }
import ../rules/vehicle { Vehicle }
import ./replay { watch_call }
import ./roads_chart { Conclusion }
import ./units { meters, seconds }

// For this long after time runs out, a press is taken for a call that came too late.
const late_call_time = 1500ms

pub view Report(play: Play) {
  var expects_late_call = play.crossing is none
  live outcome = outcome_of(play.crossing)
  live level = play.level
  live next = if @outcome is :clean(_, _) { @level.next() } else { none }

  task wait_for_late_call {
    await sleep(late_call_time)
    @expects_late_call = false
  }

  <section class="note report">
    // The main button takes the focus, which can scroll a small screen past these.
    <div id="headline" class="headline" on.mount={Window.scroll_into_view("headline")}>
      <h2>{headline(@outcome, is_last: @level.next() is none)}</h2>
      <p role="status">{explain(@outcome)}</p>
    </div>
    if play.crossing?.held_back_for() is some(vehicle) {
      <p class="held-back">
        "The mother held the brood back for the {vehicle.name()}, which was too near to stop."
      </p>
    }
    <Stars earned={stars_for(play)}/>
    <ul class="guesses">
      for guess in play.guesses key guess.vehicle { <li>{explain_guess(guess)}</li> }
    </ul>
    <Conclusion/>
    <footer>
      if @next is some(next) {
        <button class="primary" autofocus on.click={game.choose(next)}>"Next road"</button>
      }
      <button
        class.primary={@next is none}
        autofocus={@next is none}
        aria-disabled={@expects_late_call}
        on.click={if not @expects_late_call { game.try_again() }}
      >
        "Try again"
      </button>
      if play.crossing is some(crossing) {
        <button class="ghost" on.click={watch_call(crossing.call)}>"Replay"</button>
      }
    </footer>
  </section>
}

view Stars(earned: [Star]) {
  <ul class="stars">
    for star in Star.all {
      is_earned = earned.has(star)
      <li class.earned={is_earned}>
        <b role="img" aria-label={if is_earned { "Earned" } else { "Missed" }}>
          if is_earned { "★" } else { "☆" }
        </b>
        <span>{star.label}</span>
      </li>
    }
  </ul>
}

fn headline(outcome: Outcome, is_last: Bool = false) -> Text {
  match outcome {
    :no_call => "Still on the grass"
    :clean(_, _) => if is_last { "Home at last, all six!" } else { "Not a feather ruffled" }
    :early(_, _) | :late(_, _) => "Screech! Quack!"
  }
}

fn explain(outcome: Outcome) -> Text {
  match outcome {
    :no_call => "Time ran out. The diagram shows the openings that went by."
    :clean(call, opening) =>
      "You set off {seconds(call - opening.from)} into an opening of {seconds(opening.length())}."
    :early(culprit, miss) => explain_miss(culprit, miss, "early")
    :late(culprit, miss) => explain_miss(culprit, miss, "late")
  }
}

fn explain_guess(guess: Guess) -> Text {
  (name, error) = (guess.vehicle.name(), guess.error())
  if error.abs() < 500 { return "You put the {name} right where it was." }
  "You put the {name} {meters(error.abs())} {if error > 0 { "farther away" } else { "nearer" }} than it was."
}

fn explain_miss(culprit: Vehicle, miss: Int, side: Str) -> Text {
  amount = if miss < 100 { "a whisker" } else { seconds(miss) }
  "The {culprit.name()} had to brake. You were {amount} too {side} for the nearest opening. "
    + "Nobody is hurt, but everybody is cross."
}
