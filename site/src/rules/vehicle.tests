import ./samples { bus }

test "a vehicle covers the same ground each second" {
  expect [0, 1000, 5000, 6000].map(time => bus.distance_at(time)) == [40_000, 32_000, 0, -8000]
}

test "a bus is over the path from its nose to its tail" {
  // Its nose is 1.2 m short 150 ms early, and it takes 1,400 ms to go 11.2 m past.
  expect bus.passing() == Span { from: 4850, to: 6400 }
}

test "every small kind is shorter and faster than every large one" {
  for small in Kind.all.filter(kind => kind.build == :small) {
    for large in Kind.all.filter(kind => kind.build == :large) {
      expect small.length < large.length and small.slowest > large.fastest
    }
  }
}
