import ../rules/level { Level }
import ../rules/round { Round }
import ../rules/samples { bus, sample_round, scooter }
import ../rules/traffic { make_round }

test "a bus's ribbon is 10 m thick, and falls 8 m each second" {
  expect steady_ribbon(bus) == "-6,-88 7.75,22 7.75,12 -6,-98"
}

test "the ribbon of a vehicle that braked levels off where it stopped" {
  var play = Play(:dawn, sample_round())
  play.start()
  play.advance(13_500)
  play.call()
  points = braked_ribbon(play, scooter) else ""
  expect points.starts_with("3.2,-88 11.4,-6 ") and points.contains(" 14.16,-2 14.16,-4.6 ")
  expect braked_ribbon(play, bus) is none
}

test "the time axis reaches the end of a round that's called at the last moment" (
  level: Level,
  seed: u32,
) {
  expect Play(level, make_round(level, seed)).rerun(29_999).end() <= times.to
}

expect Play(:sunset, make_round(:sunset, 5)).rerun(29_999).end() <= times.to

test "the time axis reaches the end of the longest round" {
  // This bus is 6 mm too near to stop at the last moment.
  slow_bus = Vehicle { ..bus, speed: 6, arrival: 30_998 }
  round = Round(3, make_round(:night, 1).brood, [slow_bus], Span { from: 0, to: 800 })
  end = Play(:night, round).rerun(29_999).end()
  expect end == 39_425 and end <= times.to
}
