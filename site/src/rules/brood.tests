import ./samples { family }

expect duckling_names.size == duckling_count

test "a lane is in use until the straggler has left it" {
  // The mother walks 1.5 m to the curb. Puddle waits 500 ms, and then walks 9.3 m.
  expect family.time_in(0) == Span { from: 300, to: 2360 }
  expect family.time_in(2, departure: 10_000) == Span { from: 11_500, to: 13_560 }
}

test "the roll call follows the ducklings over two lanes" {
  expect family.roll_call(1, 0) == RollCall { waiting: 6, on_road: 0, across: 0 }
  expect family.roll_call(1, 1700) == RollCall { waiting: 1, on_road: 4, across: 1 }
  expect family.roll_call(1, 2959) == RollCall { waiting: 0, on_road: 1, across: 5 }
  expect family.roll_call(1, 2960) == RollCall { waiting: 0, on_road: 0, across: 6 }
}
