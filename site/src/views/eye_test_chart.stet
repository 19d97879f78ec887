// An eye test's guesses, charted against the truth.
import ../rules/lean { mean }
import ../rules/look { Pace }
import ../rules/pairs { Placing }
import ../rules/span { Span }
import ../rules/vehicle { Build }
import ./axis { percent_along }
import ./lean_words { describe_average }

const truths = Span { from: 10_000, to: 32_000 }
const guesses = Span { from: 4000, to: 41_000 }

// The shapes are outlines, so all four still show when they fall on one spot.
table Group  | label: Str       | build: Build | pace: Pace | shape: Literal {
  small_slow | "Small and slow" | :small       | :slow      | "M-4 0A4 4 0 0 0 4 0A4 4 0 0 0 -4 0"
  small_fast | "Small and fast" | :small       | :fast      | "M-6 0H6M0 -6V6"
  large_slow | "Large and slow" | :large       | :slow      | "M-7 -7H7V7H-7Z"
  large_fast | "Large and fast" | :large       | :fast      | "M-7 -7L7 7M7 -7L-7 7"
}

fn Group.among(self, placings: [Placing]) -> List<Placing> {
  placings.filter(placing => placing.look.kind.build == @build and placing.look.pace == @pace)
}

pub view EyeTestChart(placings: [Placing]) {
  <div class="eye-test-chart">
    <div class="field" role="img" aria-label="Each guess, against the vehicle's true distance">
      <svg class="diagonal" viewBox="0 0 100 100" preserveAspectRatio="none">
        <line
          x1="0"
          y1={100.0 - percent_along(guesses, truths.from)}
          x2="100"
          y2={100.0 - percent_along(guesses, truths.to)}
        />
      </svg>
      <span class="up">"Where you put it"</span>
      <span class="along">"Where it was"</span>
      for guess in 10_000..=guesses.to by 10_000 {
        <span class="guess" style.bottom="{percent_along(guesses, guess)}%">
          "{guess / 1000} m"
        </span>
      }
      for truth in 10_000..=truths.to by 5000 {
        <span class="truth" style.left="{percent_along(truths, truth)}%">"{truth / 1000} m"</span>
      }
      for group in Group.all {
        for index, placing in group.among(placings) key index {
          <span
            class="point"
            style.left="{percent_along(truths, placing.look.distance)}%"
            style.bottom="{percent_along(guesses, placing.guess)}%"
          >
            <Mark group={group}/>
          </span>
        }
      }
    </div>
    <p class="muted">"A guess on the dashed line was right, and one above it was too far away."</p>
    <dl>
      for group in Group.all {
        error = mean(group.among(placings).map(placing => placing.error()))
        <div>
          <dt><Mark group={group}/>{group.label}</dt>
          <dd>
            if error is some(average) { {describe_average(average)} } else { "No guesses." }
          </dd>
        </div>
      }
    </dl>
  </div>
}

view Mark(group: Group) {
  <svg class="mark" data-build={group.build.name} viewBox="-8 -8 16 16" aria-hidden="true">
    <path d={group.shape}/>
  </svg>
}
