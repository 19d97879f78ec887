// The card that says what to do next in the eye test.
import ../game
import ../rules/look { look_count }
import ../sitting
import ./prompt { scroll_to_top }
import ./question { Question }

pub view EyePrompt() {
  if sitting.viewing is some(shown) {
    if game.query is some(query) {
      <Question query={query}>
        <strong class="count">{count(shown.index)}</strong>
        " "
        <span class="hint">"Drag its nose, or use the arrow keys."</span>
      </Question>
    } else {
      <section class="note prompt">
        <h2 class="count">{count(shown.index)}</h2>
        <p>"Keep track of it behind the hedge. It keeps its speed."</p>
      </section>
    }
  } else {
    <Explanation answered={sitting.latest?.answers.size}/>
  }
}

fn count(index: Int) -> Text { "Look {index + 1} of {look_count}" }

// `answered` is none unless a test has been begun.
view Explanation(answered: Int?) {
  <section class="note prompt" on.mount={scroll_to_top()}>
    <h2>"Size or speed?"</h2>
    <p>
      "Watch {look_count} vehicles go behind the hedge. When time freezes, show where each one's "
      "nose is. The truth comes at the end."
    </p>
    <footer>
      <button class="primary" autofocus on.click={game.begin_eye_test()}>
        if answered is none { "Start" } else { "Carry on" }
      </button>
      if answered is some(index) { <span class="count">{count(index)}</span> }
    </footer>
  </section>
}
