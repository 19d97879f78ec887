import ./samples { sample_round }

pub fn watch_until(time: Int) -> Play {
  var play = Play(:dawn, sample_round())
  play.start()
  play.advance(gathering_time + time)
  play
}

test "time stands still until the round starts" {
  var play = Play(:dawn, sample_round())
  play.advance(9000)
  play.call()
  expect play == Play(:dawn, sample_round())
}

test "a call counts only once the brood has gathered" {
  var play = watch_until(-1)
  play.call()
  expect play.crossing is none
  play.advance(1)
  play.call()
  expect play.crossing?.call == 0
}

test "with no call, the round ends with everyone still waiting" {
  play = watch_until(31_000)
  expect play.phase == :over and play.now == 30_000 and play.roll_call().waiting == 6
}

test "any call gets everyone across, even at the last moment" {
  var play = watch_until(each(0, 4900, 9000, 29_999))
  play.call()
  play.advance(60_000)
  expect play.phase == :over and play.roll_call().across == 6
}
