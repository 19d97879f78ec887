// Says where every duckling is.
import ../rules/brood { duckling_names, ducklings }
import ../rules/play { Play }

pub view RollCall(play: Play) {
  live tally = play.roll_call()

  <div class="roll-call">
    <ul aria-label="Ducklings">
      for duck in ducklings {
        <li data-place={play.place_of(duck).name}>{duckling_names[duck - 1]}</li>
      }
    </ul>
    <p>"{@tally.waiting} waiting · {@tally.on_road} on the road · {@tally.across} across"</p>
  </div>
}
