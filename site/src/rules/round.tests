import ./samples { bus, family, sample_round, scooter, van }

test "the openings are what every lane leaves free" {
  expect sample_round().openings() == [
    Span { from: 0, to: 2491 },
    Span { from: 6100, to: 8921 },
    Span { from: 11_480, to: 11_891 },
    Span { from: 15_000, to: 30_000 },
  ]
}

test "the openings are the same if the traffic is out of order, or has a vehicle twice" {
  round = Round(1, family, [van, bus, scooter, bus], Span { from: 7000, to: 8000 })
  expect round.openings() == sample_round().openings()
}

test "an opening is exact to the millisecond" {
  round = sample_round()
  expect [6099, 6100, 8920, 8921].map(time => round.is_safe(time)) == [false, true, true, false]
}

test "an empty road is one long opening" {
  round = Round(1, family, [], Span { from: 0, to: 800 })
  expect round.openings() == [Span { from: 0, to: 30_000 }]
}

test "a vehicle is left out if it would spoil the promised opening, or is off the road" {
  expect Round(1, family, [bus, scooter], Span { from: 5000, to: 7000 }).traffic == [scooter]
  expect Round(0, family, [bus, scooter], Span { from: 7000, to: 8000 }).traffic == [bus]
}

test "a lane's gaps are those that the whole brood fits in" {
  round = Round(1, family, [bus, scooter, Vehicle { ..scooter, arrival: 14_000 }], Span {
    from: 0,
    to: 800,
  })

  expect round.gaps_in(1) == [Span { from: 900, to: 11_880 }, Span { from: 14_380, to: 32_960 }]
}
