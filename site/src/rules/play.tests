import ./samples { sample_round, scooter, van }

pub fn watch_until(time: Int) -> Play {
  var play = Play(:dawn, sample_round())
  play.start()
  play.advance(gathering_time + time)
  play
}

test "time stands still until the round starts" {
  var play = Play(:dawn, sample_round())
  play.advance(9000)
  play.call()
  expect play == Play(:dawn, sample_round())
}

test "a call counts only once the brood has gathered" {
  var play = watch_until(-1)
  play.call()
  expect play.crossing is none
  play.advance(1)
  play.call()
  expect play.crossing?.call == 0
}

test "with no call, the round ends with everyone still waiting" {
  play = watch_until(31_000)
  expect play.phase == :over and play.now == 30_000 and play.roll_call().waiting == 6
}

test "any call gets everyone across, even at the last moment" {
  var play = watch_until(each(0, 4900, 9000, 29_999))
  play.call()
  while play.phase == :guessing { play.answer(none) }
  play.advance(60_000)
  expect play.phase == :over and play.roll_call().across == 6
}

test "a call asks about the first hidden vehicle of each build, and time waits for the answers" {
  var play = watch_until(11_000)
  play.call()
  play.advance(5000)
  expect play.to_place == [scooter, van] and play.now == 11_000
  play.answer(13_000)
  play.answer(none)
  play.answer(20_000)
  expect play.guesses.map(guess => guess.error()) == [3000] and play.phase == :crossing
}

test "nobody is asked about a vehicle that's in view, or has only just gone in" {
  // The scooter's tail goes in at 7,384, and its nose comes out at 11,018.
  (time, asked) = each((7783, 0), (7784, 1), (11_017, 1), (11_018, 0))
  var play = watch_until(time)
  play.call()
  expect play.to_place.count(vehicle => vehicle == scooter) == asked
}

test "a still stays within the round, doesn't run, and isn't taken for its end" {
  play = watch_until(31_000).rerun(7000)
  expect [-99_000, 8700, 99_000].map(time => play.still_at(time).now) == [-4500, 8700, 12_160]
  var still = play.still_at(8700)
  still.advance(1000)
  expect still.phase == :still and still.now == 8700 and still.roll_call().on_road == 4
}

test "after a guess, time stays frozen while the truth is shown, and then runs on" {
  var play = watch_until(8000)
  play.call()
  play.answer(30_000)
  play.advance(1000)
  expect play.now == 8000
  play.advance(1000)
  expect play.now == 8750
}
