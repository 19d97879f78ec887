// Vehicles, and how they move when nothing is in their way.
import json { Json }
import ./road { Lane, path_reach }
import ./span { Span }

pub type Speed = Int where 6 <= it <= 12

pub table Build | label: Str {
  small         | "Small and fast"
  large         | "Large and slow"
}

pub Build is Json

pub table Kind | label: Str | build: Build | length: Int | width: Int | slowest: Speed
    | fastest: Speed {
  scooter    | "scooter"    | :small | 2600   | 800  | 9  | 11
  mini       | "mini"       | :small | 3600   | 1600 | 9  | 11
  sports_car | "sports car" | :small | 4400   | 1700 | 11 | 12
  van        | "van"        | :large | 6000   | 2000 | 7  | 8
  truck      | "truck"      | :large | 8500   | 2200 | 6  | 7
  bus        | "bus"        | :large | 10_000 | 2200 | 6  | 8
}

pub Kind is Json

pub type Paint = red | orange | yellow | blue | purple | pink | white
pub Paint is Json

// `arrival` is when its nose is due at the middle of the ducks' path.
pub data Vehicle { kind: Kind, paint: Paint, lane: Lane, speed: Speed, arrival: Int }

pub fn Vehicle.name(self) -> Text { "{@paint.name} {@kind.label}" }

// The distance to its nose, if it hasn't braked.
pub fn Vehicle.distance_at(self, time: Int) -> Int { @speed * (@arrival - time) }

// The first moment at which its nose has come as near as `distance`.
pub fn Vehicle.time_at(self, distance: Int) -> Int { @arrival - distance.floor_div(@speed) }

// When any part of it is over the ducks' path, if it doesn't brake.
pub fn Vehicle.passing(self) -> Span {
  Span { from: @time_at(path_reach), to: @time_at(-path_reach - @kind.length) }
}

pub proof fn passing_is_exact(vehicle: Vehicle, time: Int) {
  spec nose = vehicle.distance_at(time)
  claim (time >= vehicle.passing().from) == (nose <= path_reach)
  claim (time >= vehicle.passing().to) == (nose + vehicle.kind.length <= -path_reach)
}
