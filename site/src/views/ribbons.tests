import ../rules/samples { bus, sample_round, scooter }

test "a bus's ribbon is 10 m thick, and falls 8 m each second" {
  expect steady_ribbon(bus) == "-6,-88 7.75,22 7.75,12 -6,-98"
}

test "the ribbon of a vehicle that braked levels off where it stopped" {
  var play = Play(:dawn, sample_round())
  play.start()
  play.advance(13_500)
  play.call()
  points = braked_ribbon(play, scooter) else ""
  expect points.starts_with("3.2,-88 11.4,-6 ") and points.contains(" 14.16,-2 14.16,-4.6 ")
  expect braked_ribbon(play, bus) is none
}
