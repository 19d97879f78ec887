import ./look { draw_looks }

// Answers so many looks, each with this error, or skips them.
fn answered(take test: EyeTest, count: Int, error: Int?) -> EyeTest {
  for _ in 0..count {
    look = test.next_look() else panic("there's no look left")
    test.answer(test.answers.size, look, error.map(amount => look.distance + amount))
  }

  test
}

test "a test that's been begun is carried on, and gives no result until its last look is over" {
  begun = answered(test_to_take(none, draw_looks(1)), 23, 2000)
  expect begun.placings() is none and begun.next_look() == draw_looks(1)[23]
  expect test_to_take(begun, draw_looks(2)) == begun
  expect answered(begun, 1, none).placings()?.size == 23
}

test "last time is the latest finished test that had a guess" {
  var latest: EyeTest? = none
  steps: List<(Int?, Int?)> = [
    (none, none), (-6000, none), (none, 6000), (0, 6000), (4000, 0), (none, 4000),
  ]
  for seed, (error, last_miss) in steps {
    latest = answered(test_to_take(latest, draw_looks(seed)), 24, error)
    expect (seed, latest?.last_miss) == (seed, last_miss)
  }
}

test "an answer about a look that's over, or from another test, is left out" {
  looks = draw_looks(1)
  var begun = answered(test_to_take(none, looks), 1, none)
  begun.answer(0, looks[0], 20_000)
  begun.answer(1, draw_looks(2)[1], 20_000)
  expect begun.answers == [none]
}

test "a test reads back as it was saved" (seed: Int, count: u8) {
  begun = answered(answered(test_to_take(none, draw_looks(seed)), 2, none), count % 23, 1500)
  expect json.decode<EyeTest>(json.encode(begun)) == begun
}

expect json.try_decode<EyeTest>(`{"looks":[]}`) is none
