import ./crossing { Crossing }
import ./sight { view_limit }

test "a seed always gives the same round, and another seed gives another" {
  expect make_round(:noon, 1) == make_round(:noon, 1)
  expect make_round(:noon, 1) != make_round(:noon, 2)
}

test "a round has an opening of its level's length, but not at the start" (
  level: Level,
  seed: u32,
) {
  round = make_round(level, seed)
  expect round.openings().any(opening => opening.length() >= level.opening)
  expect not round.is_safe(0)
  expect round.openings().sum(opening => opening.length()) < time_limit / 2
}

test "every vehicle is in view for a while before it's hidden" (level: Level, seed: u32) {
  round = make_round(level, seed)
  for vehicle in round.traffic {
    first_seen = max(comes_into_view(vehicle), -gathering_time)
    expect level.hedge().time_hidden(vehicle).from - first_seen >= 1500
  }
}

test "no call is spoiled by a vehicle that the player hasn't had time to see" (
  level: Level,
  seed: u32,
) {
  round = make_round(level, seed)
  for vehicle in round.traffic {
    expect blocked_by(vehicle, round.brood).from - comes_into_view(vehicle) >= 1000
  }
}

test "vehicles never run into each other" (level: Level, seed: u32, moment: u16) {
  crossing = Crossing(make_round(level, seed), Int(moment) * 7919 % time_limit)
  for leader in crossing.round.traffic {
    for follower in crossing.round.traffic {
      if follower.lane != leader.lane or follower.arrival <= leader.arrival { continue }
      for time in -gathering_time..crossing.finish() + 4000 by 500 {
        tail = crossing.distance(leader, time) + leader.kind.length
        if -22_000 < tail < view_limit(leader.lane) {
          expect crossing.distance(follower, time) > tail
        }
      }
    }
  }
}

// This model walks the ducks across, a millisecond at a time, through traffic that doesn't brake.
fn meets_traffic(round: Round, departure: Int) -> Bool {
  for elapsed in 0..7000 {
    (first, last) = (round.brood.across(0, elapsed), round.brood.across(6, elapsed))
    for vehicle in round.traffic {
      nose = vehicle.speed * (vehicle.arrival - departure - elapsed)
      is_on_path = nose <= 1200 and nose + vehicle.kind.length > -1200
      if is_on_path and first >= vehicle.lane * 3000 and last < (vehicle.lane + 1) * 3000 {
        return true
      }
    }
  }

  false
}

test "each opening begins and ends where a plain model says" {
  round = make_round(each(Level.dawn, Level.noon, Level.night), each(1, 2))
  for opening in round.openings() {
    expect meets_traffic(round, opening.from - 1) and not meets_traffic(round, opening.from)
    expect not meets_traffic(round, opening.to - 1)
    expect meets_traffic(round, opening.to) or opening.to == time_limit
  }
}

test "there's nearly always a hidden vehicle to judge in the middle of an opening" {
  level = each(Level.dawn, Level.noon, Level.night)
  var total = 0, judged = 0
  for seed in 0..50 {
    round = make_round(level, seed)
    hidden = round.traffic.map(vehicle => level.hedge().time_hidden(vehicle))
    total += round.openings().size
    judged += round.openings().count(opening => hidden.any(span => span.has(opening.middle())))
  }

  expect judged * 100 >= total * 95
}
