// What came of the eye test.
import ../game
import ../rules/pairs { Factor, Placing, Verdict, average_miss, verdict }
import ../scroll
import ./eye_test_chart { EyeTestChart }
import ./lean_words { answer_for, beyond_slack, caveat, is_negligible }
import ./units { meters }

pub view EyeTestResult(placings: [Placing], last_miss: Int?) {
  // This takes the focus, and not the button, which one Enter too many would press.
  <section
    class="note eye-test-result"
    aria-label="Your eye test"
    tabindex="-1"
    autofocus
    on.mount={scroll.to_top()}
  >
    <div class="answers">
      for factor in Factor.all {
        <Answer factor={factor} found={verdict(placings, factor)}/>
      }
      <p class="muted">
        "A pair is two looks at the same distance that differ only in size, or only in speed. It "
        "counts if you answered both."
      </p>
    </div>
    <EyeTestChart placings={placings}/>
    if average_miss(placings) is some(miss) {
      <p class="miss">
        "Your average miss was {meters(miss)}."
        if last_miss is some(earlier) { " Last time it was {meters(earlier)}." }
      </p>
    }
    <footer><button class="primary" on.click={game.begin_eye_test()}>"Test again"</button></footer>
  </section>
}

table subject(factor: Factor) -> Str {
  :size  => "small"
  :speed => "fast"
}

view Answer(factor: Factor, found: Verdict) {
  <div data-factor={factor.name}>
    <h2>"Do {subject(factor)} vehicles seem farther away to you?"</h2>
    <p class="answer">
      <strong>{answer_for(found.lean)}</strong>
      if found.is_early { " {caveat}" }
    </p>
    <p>{evidence(factor, found)}</p>
  </div>
}

fn evidence(factor: Factor, found: Verdict) -> Text {
  mean = found.mean_difference else return "There are no pairs to compare."
  average = if is_negligible(mean) {
    "there was no difference"
  } else {
    "you put it {meters(mean.abs())} {if mean > 0 { "farther" } else { "nearer" }}"
  }

  "You put the {subject(factor)} one {beyond_slack} farther away in {found.farther} of "
    + "{found.pairs.with_noun("pair", "pairs")}. On average, {average}."
}
