// The player's recent guesses on the roads, charted by how long each vehicle had been hidden.
import ../game
import ../journal
import ../rules/bias { Finding, Judgment, finding, is_early_sign, tally }
import ../rules/lean { Tally, enough_for_answer, enough_to_be_firm }
import ../rules/span { Span }
import ../rules/vehicle { Build }
import ./axis { percent_along }
import ./lean_words { answer_for, beyond_slack, caveat, describe_average }

const times = Span { from: 0, to: 8000 }

live conclusion = finding(journal.judgments)
live is_early = is_early_sign(journal.judgments)

table answer(found: Finding) -> Str {
  :too_few       => answer_for(:too_few)
  :small_farther => "Yes, and the large, slow ones don't."
  :all_farther   => "Yes, but so do most of the large, slow ones."
  :small_nearer  => answer_for(:nearer)
  :no_pattern    => answer_for(:no_pattern)
}

const question = "Do small, fast vehicles seem farther away to you?"

pub view Conclusion() {
  <p class="conclusion muted">
    "{question} "
    <button class="link" on.click={Window.scroll_into_view("roads-chart")}>
      {answer(@conclusion)}
    </button>
    if @is_early { " {caveat}" }
  </p>
}

pub view RoadsChart() {
  <section class="note roads-chart" id="roads-chart">
    <div class="words">
      <h2>{question}</h2>
      <p class="answer">
        <strong>{answer(@conclusion)}</strong>
        if @conclusion == :too_few { " It takes {enough_for_answer} guesses of each sort." }
        if @is_early {
          " {caveat} A firm answer takes {enough_to_be_firm} guesses of each sort."
        }
      </p>
      <dl>
        for build in Build.all {
          <dt data-build={build.name}>{build.label}</dt>
          <dd>{describe(tally(journal.judgments, build))}</dd>
        }
      </dl>
      <p class="muted">
        "Eyes tend to take small for distant. It's one reason why people pull out in front of motorcycles."
      </p>
      <p>"On the roads, size and speed go together. The eye test tells them apart."</p>
      <div><button on.click={game.choose_eye_test()}>"Take the eye test"</button></div>
    </div>
    <Scatter judgments={journal.judgments}/>
  </section>
}

fn describe(guesses: Tally) -> Text {
  mean = guesses.mean else return "No guesses yet."
  "{guesses.farther} of {guesses.count} put {beyond_slack} too far away. {describe_average(mean)}"
}

view Scatter(judgments: [Judgment]) {
  live worst = judgments.map(judgment => judgment.error.abs()).max() else 0
  live reach = (@worst / 10_000 + 1) * 10_000
  live errors = Span { from: -@reach, to: @reach }

  <div
    class="scatter"
    role="img"
    aria-label="Each guess's error, against its time behind the hedge"
  >
    <span class="side far">"Judged farther away than it was"</span>
    <span class="side near">"Judged nearer than it was"</span>
    for error in -@reach..=@reach by @reach / 2 {
      <span class="error" style.bottom="{percent_along(@errors, error)}%">"{error / 1000} m"</span>
    }
    for time in 0..times.to by 2000 {
      <span class="time" style.left="{percent_along(times, time)}%">
        "{time / 1000} s" if time == 0 { " hidden" }
      </span>
    }
    for build in Build.all {
      mean = tally(judgments, build).mean else continue
      <span
        class="mean"
        data-build={build.name}
        style.bottom="{percent_along(@errors, mean)}%"
      ></span>
    }
    for index, judgment in judgments key index {
      <span
        class="dot"
        data-build={judgment.build.name}
        style.left="{percent_along(times, judgment.time_hidden)}%"
        style.bottom="{percent_along(@errors, judgment.error)}%"
      ></span>
    }
  </div>
}
