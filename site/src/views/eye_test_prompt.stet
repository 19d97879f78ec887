// The cards that say what to do next in the eye test.
import ../eye_test
import ../game
import ../rules/guess { Query }
import ../rules/look { look_count }
import ../scroll
import ./question { Question }

pub view EyeTestWelcome() {
  // It's none unless a test has been begun.
  live answered = eye_test.latest?.answers.size

  <section class="note prompt tight" on.mount={scroll.to_top()}>
    <h2>"Size or speed?"</h2>
    <p>
      "Watch {look_count} vehicles go behind the hedge. When time freezes, show where each one's "
      "nose is. The truth comes at the end."
    </p>
    <footer>
      <button class="primary" autofocus on.click={game.begin_eye_test()}>
        if @answered is none { "Start" } else { "Carry on" }
      </button>
      if @answered is some(index) { <span class="count">{count(index)}</span> }
    </footer>
  </section>
}

pub view LookUnderWay(index: Int) {
  <section class="note prompt tight">
    <h2 class="count">{count(index)}</h2>
    <p>"Keep track of it behind the hedge. It keeps its speed."</p>
  </section>
}

pub view LookQuestion(index: Int, query: Query) {
  <Question query={query}>
    <strong class="count">{count(index)}</strong>
    " "
    <span class="hint">"Drag its nose, or use the arrow keys."</span>
  </Question>
}

fn count(index: Int) -> Text { "Look {index + 1} of {look_count}" }
