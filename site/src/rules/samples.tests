// Samples for other tests to share. The small round has had its figures worked out by hand.
import ./brood { Brood }
import ./look { Look }
import ./round { Round }
import ./span { Span }
import ./vehicle { Vehicle }

// It's in lane 0 from 300 to 2,360 ms after it sets off, and in lane 1 from 900 to 2,960.
pub const family = Brood { delays: [0, 0, 0, 100, 100, 100, 500] }

// These are over the path from 4,850 to 6,400, from 11,880 to 12,380, and from 14,850 to 15,900.
pub const bus = Vehicle { kind: :bus, paint: :red, lane: 0, speed: 8, arrival: 5000 }
pub const scooter = Vehicle { kind: :scooter, paint: :blue, lane: 1, speed: 10, arrival: 12_000 }
pub const van = Vehicle { kind: :van, paint: :white, lane: 1, speed: 8, arrival: 15_000 }

pub fn sample_round() -> Round {
  Round(1, family, [bus, scooter, van], Span { from: 7000, to: 8000 })
}

// The answer of someone who puts the eye test's small vehicles 5 m too far away, and the rest
// right.
pub fn small_too_far(look: Look) -> Int {
  if look.kind.build == :small { look.distance + 5000 } else { look.distance }
}
