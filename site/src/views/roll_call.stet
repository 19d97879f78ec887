// Says where every duckling is.
import ../game
import ../rules/brood { duckling_names, ducklings }

pub view RollCall() {
  live tally = game.shown.roll_call()

  <div class="roll-call">
    <ul aria-label="Ducklings">
      for duck in ducklings {
        <li data-place={game.shown.place_of(duck).name}>{duckling_names[duck - 1]}</li>
      }
    </ul>
    <p>"{@tally.waiting} waiting · {@tally.on_road} on the road · {@tally.across} across"</p>
  </div>
}
