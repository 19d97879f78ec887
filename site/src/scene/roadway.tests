import ../rules/level { Level }
import ../rules/traffic { make_round }
import ./camera { Point, height_at }

// Whether a point in the picture is behind a box as long and as wide as the vehicle, and 3 m high.
fn covers(vehicle: Vehicle, time: Int, point: Point) -> Bool {
  (nose, middle) = (meters(vehicle.distance_at(time)), meters(lane_middle(vehicle.lane)))
  if nose < 0.0 { return false }
  (left, right) =
    (project(nose + meters(vehicle.kind.length), middle).0, project(nose, middle + 1.0).0)
  left < point.0 < right and point.1 > height_at(point.0, middle + 1.0, up: 3)
}

test "no small vehicle gets to the hedge unseen behind a large one" (level: Level, seed: u32) {
  traffic = make_round(level, seed).traffic
  for vehicle in traffic.filter(one => one.kind.build == :small) {
    nearer = traffic.filter(other => other.kind.build == :large and other.lane < vehicle.lane)
    var seen_for = 0
    for time in -4500..level.hedge().time_hidden(vehicle).from by 100 {
      nose = project(meters(vehicle.distance_at(time)), meters(lane_middle(vehicle.lane)), up: 0.8)
      if nose.0 > 0.0 and not nearer.any(other => covers(other, time, nose)) { seen_for += 100 }
    }

    expect seen_for >= 1000
  }
}
