// The diagram's shapes. They're in seconds across and meters up, and SVG counts downward.
import ../rules/play { Play }
import ../rules/span { Span }
import ../rules/vehicle { Vehicle }

// The longest round is at night, when a call at the last moment is held back for a bus.
pub const times = Span { from: -4500, to: 39_500 }
pub const distances = Span { from: -12_000, to: 88_000 }

pub fn x_of(time: Int) -> F64 { F64(time) / 1000.0 }

pub fn y_of(distance: Int) -> F64 { F64(-distance) / 1000.0 }

// The band that a vehicle sweeps out from its nose to its tail, if it doesn't brake.
pub fn steady_ribbon(vehicle: Vehicle) -> Text {
  moments = [vehicle.time_at(distances.to), vehicle.time_at(distances.from - vehicle.kind.length)]
  ribbon(vehicle, moments.map(time => (time, vehicle.distance_at(time))))
}

// The band that it really swept out, if it braked before the round was over.
pub fn braked_ribbon(play: Play, vehicle: Vehicle) -> Text? {
  crossing = try play.crossing
  screech = try crossing.brakes_at(vehicle)
  if screech > play.end() { return none }
  slowing = List.filled_by(8, step => min(screech + 200 * step, play.end()))
  moments = [vehicle.time_at(distances.to)] + slowing + [play.end()]
  ribbon(vehicle, moments.map(time => (time, crossing.distance(vehicle, time))))
}

fn ribbon(vehicle: Vehicle, noses: [(Int, Int)]) -> Text {
  tails = noses.reversed().map(((time, nose)) => (time, nose + vehicle.kind.length))
  (noses + tails).map(((time, distance)) => "{x_of(time)},{y_of(distance)}").join(" ")
}
