test "a minute of uneven frames is 30 seconds on a slow road" {
  var clock = RoadClock(), passed = 0
  for _ in 0..1200 {
    for frame in [17, 16, 17] { passed += clock.tick(frame, true) }
  }

  expect passed == 30_000
}

test "however often Slow is pressed, the road has had all of the fast time and half of the slow" (
  frames: List<(u8, Bool)>,
) {
  var clock = RoadClock(), passed = 0, fast = 0, slow = 0
  for (real, is_slow) in frames {
    passed += clock.tick(real, is_slow)
    if is_slow { slow += real } else { fast += real }
    expect passed == fast + slow / 2 and clock.now() == passed
  }
}
