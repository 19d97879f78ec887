// Whether the player's guesses put small, fast vehicles consistently too far away.
import json { Json }
import ./guess { Guess }
import ./sight { Hedge }
import ./vehicle { Build }

// A pattern takes at least this many guesses about each build.
pub const enough_guesses = 5

// It's only an early sign until there are this many about each.
pub const firm_guesses = 12

// An error no larger than this is a fair hit, and leans neither way.
const slack = 1000

type Measure = Int where -100_000 <= it <= 100_000

// What's remembered of a guess. A positive `error` means that it was too far away.
pub data Judgment { build: Build, time_hidden: Measure, error: Measure }
pub Judgment is Json

pub fn judge(guess: Guess, hedge: Hedge) -> Judgment {
  spec truth = guess.vehicle.speed * (guess.vehicle.arrival - guess.time)
  claim result.build == guess.vehicle.kind.build and truth + result.error == guess.distance

  Judgment {
    build: guess.vehicle.kind.build,
    time_hidden: guess.time - hedge.time_hidden(guess.vehicle).from,
    error: guess.error(),
  }
}

pub data Tally { count: Int, farther: Int, nearer: Int, mean_error: Int? }

pub fn tally(judgments: [Judgment], build: Build) -> Tally {
  claim result.count == judgments.count(one => one.build == build)
  claim result.farther == judgments.count(one => one.build == build and one.error > 1000)
  claim result.nearer == judgments.count(one => one.build == build and one.error < -1000)

  errors =
    judgments.filter(judgment => judgment.build == build).map(judgment => Int(judgment.error))
  Tally {
    count: errors.size,
    farther: errors.count(error => error > slack),
    nearer: errors.count(error => error < -slack),
    mean_error: if errors.is_empty() { none } else { errors.sum() / errors.size },
  }
}

// "Consistently" means three times in four.
fn Tally.is_consistent(self, times: Int) -> Bool { 4 * times >= 3 * @count }

pub type Finding = too_few | small_farther | all_farther | small_nearer | no_pattern

pub fn finding(judgments: [Judgment]) -> Finding {
  spec small = tally(judgments, :small)
  spec large = tally(judgments, :large)
  claim (result == :too_few) == (small.count < 5 or large.count < 5)
  claim if result != :too_few {
    (result is :small_farther | :all_farther) == (4 * small.farther >= 3 * small.count)
      and (result == :small_nearer) == (4 * small.nearer >= 3 * small.count)
  }

  // Whatever the player is told about the large vehicles is true of at least half of them.
  claim if result == :small_farther { 2 * large.farther <= large.count }
  claim if result == :all_farther { 2 * large.farther >= large.count }

  (of_small, of_large) = (tally(judgments, :small), tally(judgments, :large))
  if min(of_small.count, of_large.count) < enough_guesses { return :too_few }
  if of_small.is_consistent(of_small.nearer) { return :small_nearer }
  if not of_small.is_consistent(of_small.farther) { return :no_pattern }
  if of_large.farther > of_large.count / 2 { :all_farther } else { :small_farther }
}

// Whether the finding has to be given as only an early sign.
pub fn is_early_sign(judgments: [Judgment]) -> Bool {
  spec small = judgments.count(one => one.build == :small)
  spec large = judgments.count(one => one.build == :large)
  claim result == (small >= 5 and large >= 5 and (small < 12 or large < 12))

  // No finding is given as firm on fewer than twelve guesses of either sort.
  claim if finding(judgments) != :too_few and not result { small >= 12 and large >= 12 }

  fewest = min(tally(judgments, :small).count, tally(judgments, :large).count)
  enough_guesses <= fewest < firm_guesses
}
