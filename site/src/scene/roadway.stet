// Everything that's on the road, and the marks that a bad call leaves there.
import ../rules/braking { braking_distance }
import ../rules/look { Look }
import ../rules/play { Play }
import ../rules/road { lane_middle }
import ../rules/vehicle { Kind, Paint, Vehicle }
import ./brush { Brush, ink, white }
import ./camera { patch, project, to_meters }
import ./vehicles { paint_vehicle }

const parade_time = 21_000
const smoke_time = 1.8

// `from` is the distance at which the brakes went on.
pub data Skid { from: Int, seconds_ago: F64 }
pub data Sighting { vehicle: Vehicle, distance: Int, skid: Skid? = none }

// The vehicles that are in the picture, farthest first.
pub fn sightings(play: Play, clock: Int) -> List<Sighting> {
  all = if play.phase == :ready {
    parade(clock)
  } else {
    play.round.traffic.map(vehicle => sight(play, vehicle))
  }

  all.filter(seen => -32_000 < seen.distance < 110_000).sorted_by(seen => -seen.distance)
}

// A look's one vehicle. Once time has frozen, only its marker is painted.
pub fn look_sightings(look: Look, time: Int) -> List<Sighting> {
  if look.is_frozen_at(time) { return [] }
  [Sighting { vehicle: look.vehicle(), distance: look.nose_at(time) }]
}

fn sight(play: Play, vehicle: Vehicle) -> Sighting {
  Sighting { vehicle, distance: play.distance(vehicle), skid: skid_of(play, vehicle) }
}

fn skid_of(play: Play, vehicle: Vehicle) -> Skid? {
  crossing = try play.crossing
  from = (try crossing.stop_of(vehicle)) + braking_distance
  elapsed = play.now - vehicle.time_at(from)
  if elapsed < 0 { return none }
  Skid { from, seconds_ago: F64(elapsed) / 1000.0 }
}

// One of each kind drives by while the player gets ready. They give nothing away about the round.
fn parade(clock: Int) -> List<Sighting> {
  Kind.all.map(kind => {
    (lane, paint) = (Int(kind.build), Paint.all[5 - Int(kind)])
    vehicle = Vehicle { kind, paint, lane, speed: kind.fastest, arrival: 15_000 }
    time = (clock + Int(kind) * parade_time / 3 + 9500 + 2700 * lane) % parade_time
    Sighting { vehicle, distance: vehicle.distance_at(time) }
  })
}

pub fn paint_sighting(brush: Brush, seen: Sighting, lamps: F64) {
  skid = seen.skid else return paint_vehicle(brush, seen.vehicle, seen.distance, lamps: lamps)
  (nose, age) = (to_meters(seen.distance), skid.seconds_ago)
  (middle, half_width) =
    (to_meters(lane_middle(seen.vehicle.lane)), to_meters(seen.vehicle.kind.width) / 2.0)
  length = to_meters(seen.vehicle.kind.length)
  for across in [middle - half_width, middle + half_width - 0.25] {
    brush.faded(0.6)
      .polygon(patch(nose + 1.0, to_meters(skid.from) + length, across, across + 0.25), ink)
  }

  // The nose dives, and then bounces back.
  dip = 0.55 * (4.5 * age).sin() * (-2.0 * age).exp()
  paint_vehicle(brush, seen.vehicle, seen.distance, lamps: lamps, dip: dip)
  if age >= smoke_time { return }
  for puff in 0..7 {
    share = F64(puff) / 6.0
    center =
      project(nose + 1.0 + share * (length + age), middle - half_width, up: age * (0.3 + share))
    brush.faded(0.5 * (1.0 - age / smoke_time)).dot(center, 5.0 + age * (9.0 + 9.0 * share), white)
  }
}
