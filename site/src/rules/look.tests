import ./sight { view_limit }

test "six distances each get a small vehicle and a large one, at both speeds" (seed: Int) {
  looks = draw_looks(seed)
  distances = Set.of(looks.map(look => Int(look.distance)))
  expect looks.size == 24 and distances.size == 6
  for distance in distances {
    four = looks.filter(look => look.distance == distance)
    expect distance % 1000 == 0 and 12_000 <= distance <= 30_000
    expect four.map(look => (look.kind.build.name, Int(look.vehicle().speed))).sorted()
      == [("large", 7), ("large", 11), ("small", 7), ("small", 11)]
    expect Set.of(four.map(look => look.kind)).size == 2
    expect four.all(look => look.start == four[0].start)
  }

  expect Set.of(looks.map(look => look.kind)).size == 6
  expect [8000, 37_000].all(start => looks.count(look => look.start == start) == 12)
  expect looks.all(look => look.vehicle().lane == 0 and look.nose_at(400) > view_limit(0))
}

expect draw_looks(1) == draw_looks(1) and draw_looks(1) != draw_looks(2)

test "every kind is hidden wherever it can be put, and a bus would show any farther back" {
  places = Kind.all.map(kind => Level.morning.hedge()
    .hiding_places(Vehicle { ..draw_looks(1)[0].vehicle(), kind }))
  expect places.all(room => room.from == placing_room.from)
  expect places.map(room => room.to).min() == placing_room.to
}

// Whether the looks that share a clue have the middle distance on average, as all of them do.
fn tells_nothing(tests: [List<Look>], clue: fn(Int, Look) -> Int) -> Bool {
  var groups = Map<Int, List<Int>>()
  for looks in tests {
    for index, look in looks {
      groups.get_or_insert(clue(index, look), []).push(look.distance)
    }
  }

  groups.all((_, distances) => (distances.sum() / distances.size - 21_000).abs() < 600)
}

test "neither the order, the paint, the kind nor the marker hints at the distance" {
  tests = List.filled_by(2000, seed => draw_looks(seed))
  expect tells_nothing(tests, (index, _) => index)
  expect tells_nothing(tests, (_, look) => Int(look.paint))
  expect tells_nothing(tests, (_, look) => Int(look.kind))
  expect tells_nothing(tests, (_, look) => look.start)

  // Of the 23 other looks, 3 share a look's distance. That's 261 in 2,000, for the next look as
  // for any, and 37 if it has to have the same one of the seven paints too.
  repeats = tests.filter(looks => looks[0].distance == looks[1].distance)
  expect 210 < repeats.size < 310
  expect 20 < repeats.count(looks => looks[0].paint == looks[1].paint) < 60
}
