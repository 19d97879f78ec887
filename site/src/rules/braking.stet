// How a vehicle slows to a halt. `unbraked` is where its nose would be if it had kept its speed.
import ./span { Span }

pub const braking_distance = 4000

// Slowing evenly to a halt takes as long as it would to go twice as far at full speed.
pub fn braked(unbraked: Int, stop: Int) -> Int {
  claim result >= stop
  claim if unbraked >= stop + braking_distance {
    result == unbraked
  } else {
    result <= stop + braking_distance
  }

  if unbraked >= stop + braking_distance { return unbraked }
  left = max(0, unbraked - stop + braking_distance)
  stop + left * left / (4 * braking_distance)
}

// Braking never takes a vehicle backward, or farther than it would have gone.
pub proof fn braking_loses_ground(far: Int, near: Int, stop: Int) {
  require near <= far

  claim 0 <= braked(far, stop) - braked(near, stop) <= far - near
}

// Of two stretches that are as long, it covers no more of the nearer, but for rounding.
pub proof fn braking_only_slows(far: Span, near: Span, stop: Int) {
  require near.to <= far.to and 0 <= far.to - far.from == near.to - near.from

  claim braked(near.to, stop) - braked(near.from, stop)
    <= braked(far.to, stop) - braked(far.from, stop) + 1

  // All four ends lie on an exact curve, rounded down.
  braked_rounds_down(far.from, stop)
  braked_rounds_down(far.to, stop)
  braked_rounds_down(near.from, stop)
  braked_rounds_down(near.to, stop)
  exact_braking_only_slows(far.from - stop, near.from - stop, far.to - far.from)
}

// How far a vehicle has still to go, in parts of a millimeter that are too small to need rounding.
spec fn exactly_left(unbraked: Int) -> Int {
  if unbraked >= braking_distance { return 4 * braking_distance * unbraked }
  if unbraked <= -braking_distance { return 0 }
  (unbraked + braking_distance) * (unbraked + braking_distance)
}

proof fn braked_rounds_down(unbraked: Int, stop: Int) {
  claim braked(unbraked, stop) == stop + exactly_left(unbraked - stop) / (4 * braking_distance)
  claim exactly_left(unbraked - stop) >= 0
}

proof fn exact_braking_only_slows(far: Int, near: Int, length: Int) {
  require near <= far and length >= 0

  claim exactly_left(near + length) - exactly_left(near)
    <= exactly_left(far + length) - exactly_left(far)

  if length > 0 { exact_braking_only_slows(far + 1, near + 1, length - 1) }
}
