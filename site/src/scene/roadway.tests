import ../rules/level { Level }
import ../rules/round { time_limit }
import ../rules/sight { view_limit }
import ../rules/traffic { make_round }
import ./camera { Point, height_at }

// Whether a point in the picture is behind a box as long and as wide as the vehicle, and 3 m high.
fn covers(vehicle: Vehicle, time: Int, point: Point) -> Bool {
  (nose, middle) = (to_meters(vehicle.distance_at(time)), to_meters(lane_middle(vehicle.lane)))
  if nose < 0.0 { return false }
  (left, right) =
    (project(nose + to_meters(vehicle.kind.length), middle).0, project(nose, middle + 1.0).0)
  left < point.0 < right and point.1 > height_at(point.0, middle + 1.0, up: 3)
}

test "no small vehicle gets to the hedge unseen behind a large one" (level: Level, seed: u32) {
  traffic = make_round(level, seed).traffic
  for vehicle in traffic.filter(one => one.kind.build == :small) {
    nearer = traffic.filter(other => other.kind.build == :large and other.lane < vehicle.lane)
    var seen_for = 0
    for time in -4500..level.hedge().time_hidden(vehicle).from by 100 {
      nose =
        project(to_meters(vehicle.distance_at(time)), to_meters(lane_middle(vehicle.lane)), up: 0.8)
      if nose.0 > 0.0 and not nearer.any(other => covers(other, time, nose)) { seen_for += 100 }
    }

    expect seen_for >= 1000
  }
}

test "each vehicle in the picture is drawn once, where the rules put it" (
  level: Level,
  seed: u32,
  moment: u16,
) {
  var play = Play(level, make_round(level, seed)).rerun(Int(moment) * 7919 % time_limit)
  while play.phase != :over {
    play.advance(500)
    drawn = sightings(play, 0)
    for vehicle in play.round.traffic {
      // The picture's right edge meets the road less than 18 m past the path.
      nose = play.distance(vehicle)
      if nose + vehicle.kind.length < -18_000 or nose > view_limit(vehicle.lane) { continue }
      screech = play.crossing?.brakes_at(vehicle)
      has_braked = screech is some(time) and time <= play.now
      found = drawn.filter(seen => seen.vehicle == vehicle)
      expect found.map(seen => (seen.distance, seen.skid is not none)) == [(nose, has_braked)]
    }
  }
}
