import ./look { draw_looks }
import ./samples { small_too_far }

// Answers a test. `guess` gives a look's answer, or none to skip it.
fn placings_for(seed: Int, guess: fn(Look) -> Int?) -> List<Placing> {
  draw_looks(seed).filter_map(look => guess(look).map(given => Placing { look, guess: given }))
}

fn firm(lean: Lean, farther: Int, mean_difference: Int) -> Verdict {
  Verdict { lean, is_early: false, pairs: 12, farther, mean_difference }
}

test "putting every vehicle at 20 m shows nothing, and firmly" (seed: Int) {
  placings = placings_for(seed, _ => 20_000)
  expect Factor.all.all(factor => verdict(placings, factor) == firm(:no_pattern, 0, 0))
}

test "a habit about size shows in size alone" (seed: Int) {
  placings = placings_for(seed, look => small_too_far(look))
  expect verdict(placings, :size) == firm(:farther, 12, 5000)
  expect verdict(placings, :speed) == firm(:no_pattern, 0, 0)
  expect average_miss(placings) == 2500
}

test "a habit about speed shows in speed alone, and misses don't cancel" (seed: Int) {
  placings =
    placings_for(seed, look => look.distance + if look.pace == :fast { -3000 } else { 1000 })
  expect verdict(placings, :size) == firm(:no_pattern, 0, 0)
  expect verdict(placings, :speed) == firm(:nearer, 0, -4000)
  expect average_miss(placings) == 2000
}

test "a yes or a no takes nine pairs in twelve, and just 1 m doesn't count" (seed: Int) {
  (side, leaning, expected) = each(
    (1, 9, firm(:farther, 9, 1750)),
    (1, 8, firm(:no_pattern, 8, 1666)),
    (-1, 9, firm(:nearer, 0, -1750)),
    (-1, 8, firm(:no_pattern, 0, -1666)),
  )
  chosen = draw_looks(seed).filter(look => look.kind.build == :small)[..leaning]
  placings = placings_for(seed, look => {
    if look.kind.build == :large { return 20_000 }
    20_000 + side * if chosen.has(look) { 2000 } else { 1000 }
  })

  expect verdict(placings, :size) == expected
}

test "one skipped look costs each question a pair, and makes both early signs" (seed: Int) {
  var placings = placings_for(seed, look => small_too_far(look))
  _ = placings.remove(seed.floor_mod(24))
  expect verdict(placings, :size)
    == Verdict { lean: :farther, is_early: true, pairs: 11, farther: 11, mean_difference: 5000 }
  expect verdict(placings, :speed)
    == Verdict { lean: :no_pattern, is_early: true, pairs: 11, farther: 0, mean_difference: 0 }
}

const nothing = Verdict {
  lean: :too_few,
  is_early: false,
  pairs: 0,
  farther: 0,
  mean_difference: none,
}

test "with no large vehicle placed, only speed has pairs" (seed: Int) {
  placings =
    placings_for(seed, look => small_too_far(look)).filter(one => one.look.kind.build == :small)
  expect verdict(placings, :size) == nothing
  expect verdict(placings, :speed)
    == Verdict { lean: :no_pattern, is_early: true, pairs: 6, farther: 0, mean_difference: 0 }
}

expect Factor.all.all(factor => verdict([], factor) == nothing) and average_miss([]) is none

// Each distance's guesses are laid out in a square, whose rows and columns are the pairs.
test "the pairs agree with a plain model, whatever is skipped" (seed: Int, answers: [u8; 24]) {
  var placings = List<Placing>(), squares = Map<Int, List<Int?>>()
  for index, look in draw_looks(seed) {
    if answers[index] % 4 == 3 { continue }
    guess = 7000 + 100 * Int(answers[index])
    placings.push(Placing { look, guess })
    corner = (if look.kind.build == :large { 2 } else { 0 })
      + if look.pace.speed == 7 { 1 } else { 0 }
    squares.get_or_insert(look.distance, [none, none, none, none])[corner] = guess
  }

  for (factor, sides) in [(Factor.size, [(0, 2), (1, 3)]), (Factor.speed, [(0, 1), (2, 3)])] {
    var expected = List<Int>()
    for _, square in squares {
      for (first, second) in sides {
        if square[first] is some(one) and square[second] is some(other) {
          expected.push(one - other)
        }
      }
    }

    expect differences(placings, factor).sorted() == expected.sorted()
  }
}
