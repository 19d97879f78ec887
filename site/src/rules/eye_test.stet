// One eye test, from its first look to its last. It's saved as it stands.
import json { Json }
import ./look { Look, look_count }
import ./pairs { Placing, average_miss }

type Distance = Int where 0 <= it <= 100_000

// It has an answer for each look that's over, which is none if that was skipped. `last_miss` is
// the average miss in the latest earlier test that was finished and had a guess.
pub type EyeTest {
  pub readonly looks: List<Look>,
  pub readonly answers: List<Distance?> = [],
  pub readonly last_miss: Distance? = none,
} where looks.size == look_count and answers.size <= look_count

pub EyeTest is Json

// The test to go on with. That's the saved one, unless it's finished or there's none.
pub fn test_to_take(saved: EyeTest?, fresh: [Look]) -> EyeTest {
  claim if saved is some(begun) and begun.answers.size < 24 {
    result == begun
  } else {
    result.looks == fresh and result.answers.is_empty()
  }

  earlier = saved else return EyeTest { looks: fresh }
  placings = earlier.placings() else return earlier
  last_miss = if placings.is_empty() { earlier.last_miss } else { average_miss(placings) }
  EyeTest { looks: fresh, last_miss }
}

pub fn EyeTest.next_look(self) -> Look? { @looks.get(@answers.size) }

// Places the vehicle of the look at `index`, or skips it if `distance` is none. Another tab may
// have answered that look already, or begun another test, and then this does nothing.
pub fn EyeTest.answer(edit self, index: Int, look: Look, distance: Distance?) {
  claim @looks == old @looks and @last_miss == old @last_miss
  claim if index == old @answers.size and @looks.get(index) == look {
    @answers == old @answers + [distance]
  } else {
    @answers == old @answers
  }

  if index == @answers.size and @next_look() == look { @answers.push(distance) }
}

// The guesses beside the truth, once the last look is over.
pub fn EyeTest.placings(self) -> List<Placing>? {
  claim (result is none) == (@answers.size < 24)

  // Each guess is counted once, and for the look that it was about.
  claim if result is some(placings) {
    placings.size == @answers.count(answer => answer is not none) and every placing in placings {
      any index in 0..24 {
        @looks[index] == placing.look and @answers[index] == placing.guess
      }
    }
  }

  if @answers.size < look_count { return none }
  var placings = List<Placing>()
  for index, answer in @answers {
    if answer is some(guess) { placings.push(Placing { look: @looks[index], guess }) }
  }

  placings
}
