// What an eye test's guesses say. Each is compared with a partner at the same true distance, so a
// habit that has nothing to do with size or speed cancels out.
import ./lean { Lean, Tally, is_early, mean }
import ./look { Look }

// A look that was answered. `guess` is where the player put the vehicle's nose.
pub data Placing { look: Look, guess: Int }

// It's positive if the vehicle was put too far away.
pub fn Placing.error(self) -> Int { @guess - @look.distance }

pub type Factor = size | speed

// Whether two looks differ in just this factor, and the first is the small or the fast one.
fn are_pair(factor: Factor, one: Look, other: Look) -> Bool {
  one.distance == other.distance and match factor {
    :size => one.kind.build == :small and other.kind.build == :large and one.pace == other.pace
    :speed => one.pace == :fast and other.pace == :slow and one.kind.build == other.kind.build
  }
}

// For each pair, how much farther away the small or the fast one was put than its partner.
pub fn differences(placings: [Placing], factor: Factor) -> List<Int> {
  placings.flat_map(
    one => placings
      .filter(other => are_pair(factor, one.look, other.look))
      .map(other => one.guess - other.guess)
  )
}

pub data Verdict { lean: Lean, is_early: Bool, pairs: Int, farther: Int, mean_difference: Int? }

pub fn verdict(placings: [Placing], factor: Factor) -> Verdict {
  spec gaps = differences(placings, factor)
  claim result.pairs == gaps.size and result.farther == gaps.count(gap => gap > 1000)
  claim (result.lean == :too_few) == (gaps.size < 5) and result.is_early == (5 <= gaps.size <= 11)
  claim if gaps.size >= 5 {
    (result.lean == :farther) == (4 * gaps.count(gap => gap > 1000) >= 3 * gaps.size)
      and (result.lean == :nearer) == (4 * gaps.count(gap => gap < -1000) >= 3 * gaps.size)
  }

  found = Tally(differences(placings, factor))
  Verdict {
    lean: found.lean(),
    is_early: is_early(found.count),
    pairs: found.count,
    farther: found.farther,
    mean_difference: found.mean,
  }
}

// Whoever puts every vehicle in one place, or makes the same error on each, is told neither yes nor
// no. That's so of any looks at all, so it doesn't matter which were skipped.
pub proof fn no_bias_is_invented(placings: [Placing], factor: Factor, amount: Int) {
  require (every one in placings { one.guess == amount })
    or every one in placings { one.guess == one.look.distance + amount }

  claim verdict(placings, factor).lean is :too_few | :no_pattern
}

// Too near counts as much as too far.
pub fn average_miss(placings: [Placing]) -> Int? {
  mean(placings.map(placing => placing.error().abs()))
}
