import ./samples { bus, sample_round, scooter, van }
import ./span

test "after a good call, nobody waits or brakes" {
  crossing = Crossing(sample_round(), 7000)
  expect crossing.departure == 7000 and crossing.finish() == 9960
  expect [bus, scooter, van].all(vehicle => crossing.stop_of(vehicle) is none)
}

test "after a late call, the scooter slows evenly to the line, and the van queues behind it" {
  crossing = Crossing(sample_round(), 9000)
  expect crossing.brakes_at(scooter) == 11_400
  expect [11_400, 11_800, 12_200, 99_000].map(time => crossing.distance(scooter, time))
    == [6000, 3000, 2000, 2000]
  expect crossing.stop_of(van) == 2000 + 2600 + 1200
  expect crossing.stop_of(bus) is none
}

test "the mother holds back for a bus that's too near to stop, which halts beyond the path" {
  crossing = Crossing(sample_round(), 4900)
  expect not crossing.is_clean() and crossing.departure == 6100
  expect crossing.brakes_at(bus) == 6400
  expect crossing.distance(bus, 99_000) == -15_200
}

test "a driver also stops for a brood that was held back into its way" {
  mini = Vehicle { kind: :mini, paint: :pink, lane: 1, speed: 10, arrival: 9000 }
  round = Round(1, samples.family, [bus, mini], span.Span { from: 20_000, to: 21_000 })
  expect not blocked_by(mini, round.brood).has(4900)
  expect Crossing(round, 4900).stop_of(mini) == 2000
}

test "of two vehicles that are too near to stop, the mother waits for the one that clears last" {
  mini = Vehicle { kind: :mini, paint: :pink, lane: 1, speed: 10, arrival: 5450 }
  traffic = each([mini, bus], [bus, mini])
  round = Round(1, samples.family, traffic, span.Span { from: 20_000, to: 21_000 })
  expect blocked_by(mini, round.brood).has(4900)
  expect Crossing(round, 4900).held_back_for() == bus
}

expect [7000, 9000].all(call => Crossing(sample_round(), call).held_back_for() is none)
