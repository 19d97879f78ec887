// What came of the eye test.
import ../game
import ../rules/pairs { Placing, average_miss }
import ./units { meters }

pub view EyeResult(placings: [Placing], last_miss: Int?) {
  // This takes the focus, and not the button, which one Enter too many would press.
  <section class="note eye-result" aria-label="Your eye test" tabindex="-1" autofocus>
    if average_miss(placings) is some(miss) {
      <p class="miss">
        "Your average miss was {meters(miss)}."
        if last_miss is some(earlier) { " Last time it was {meters(earlier)}." }
      </p>
    }
    <footer><button class="primary" on.click={game.begin_eye_test()}>"Test again"</button></footer>
  </section>
}
