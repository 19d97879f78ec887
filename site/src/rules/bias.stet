// Whether the player's guesses put small, fast vehicles consistently too far away.
import json { Json }
import ./guess { Guess }
import ./lean { Tally, is_early }
import ./sight { Hedge }
import ./vehicle { Build }

type Measure = Int where -100_000 <= it <= 100_000

// What's remembered of a guess. A positive `error` means that it was too far away.
pub data Judgment { build: Build, time_hidden: Measure, error: Measure }
pub Judgment is Json

pub fn judge(guess: Guess, hedge: Hedge) -> Judgment {
  spec truth = guess.vehicle.speed * (guess.vehicle.arrival - guess.time)
  claim result.build == guess.vehicle.kind.build and truth + result.error == guess.distance

  Judgment {
    build: guess.vehicle.kind.build,
    time_hidden: guess.time - hedge.time_hidden(guess.vehicle).from,
    error: guess.error(),
  }
}

pub fn tally(judgments: [Judgment], build: Build) -> Tally {
  claim result.count == judgments.count(one => one.build == build)
  claim result.farther == judgments.count(one => one.build == build and one.error > 1000)
  claim result.nearer == judgments.count(one => one.build == build and one.error < -1000)

  own = judgments.filter(judgment => judgment.build == build)
  Tally(own.map(judgment => Int(judgment.error)))
}

pub type Finding = too_few | small_farther | all_farther | small_nearer | no_pattern

pub fn finding(judgments: [Judgment]) -> Finding {
  spec small = tally(judgments, :small)
  spec large = tally(judgments, :large)
  claim (result == :too_few) == (small.count < 5 or large.count < 5)
  claim if result != :too_few {
    (result is :small_farther | :all_farther) == (4 * small.farther >= 3 * small.count)
      and (result == :small_nearer) == (4 * small.nearer >= 3 * small.count)
  }

  // Whatever the player is told about the large vehicles is true of at least half of them.
  claim if result == :small_farther { 2 * large.farther <= large.count }
  claim if result == :all_farther { 2 * large.farther >= large.count }

  (of_small, of_large) = (tally(judgments, :small), tally(judgments, :large))
  if of_large.lean() == :too_few { return :too_few }
  match of_small.lean() {
    :too_few => :too_few
    :farther => if of_large.farther > of_large.count / 2 { :all_farther } else { :small_farther }
    :nearer => :small_nearer
    :no_pattern => :no_pattern
  }
}

// Whether the finding has to be given as only an early sign.
pub fn is_early_sign(judgments: [Judgment]) -> Bool {
  spec small = judgments.count(one => one.build == :small)
  spec large = judgments.count(one => one.build == :large)
  claim result == (small >= 5 and large >= 5 and (small < 12 or large < 12))

  // No finding is given as firm on fewer than twelve guesses of either sort.
  claim if finding(judgments) != :too_few and not result { small >= 12 and large >= 12 }

  is_early(min(tally(judgments, :small).count, tally(judgments, :large).count))
}
