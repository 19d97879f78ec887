// What follows from the player's call: when the brood sets off, and who has to brake for it.
//
// A driver who can stop short of the ducks does so. One who can't is let past by the mother, who
// holds the brood back, and stops beyond their path. Nobody drives on until the round is over.
import ./braking { braked, braking_distance, braking_loses_ground, braking_only_slows }
import ./brood { Duck, duckling_count }
import ./road { lane_width, path_reach }
import ./round { Round, blocked_by }
import ./span { Span }
import ./vehicle { Vehicle }

const stop_line = 2000
const queue_gap = 1200

pub type Crossing { pub readonly round: Round, pub readonly call: Int, pub readonly departure: Int }
  // The mother never holds the brood back for long.
  claim @call <= @departure <= @call + 3000
  claim every vehicle in @round.traffic {
    can_stop(vehicle, @call) or blocked_by(vehicle, @round.brood).to <= @departure
  }
  claim if @round.is_safe(@call) { @departure == @call }
  claim @departure == @call or any vehicle in @round.traffic {
    not can_stop(vehicle, @call) and blocked_by(vehicle, @round.brood).to == @departure
  }

fn can_stop(vehicle: Vehicle, time: Int) -> Bool {
  vehicle.distance_at(time) >= stop_line + braking_distance
}

pub fn Crossing.new(round: Round, call: Int) -> Crossing {
  claim result.round == round and result.call == call

  var departure = call
  for vehicle in round.traffic {
    if not can_stop(vehicle, call) {
      departure = max(departure, blocked_by(vehicle, round.brood).to)
    }
  }

  Crossing { round, call, departure }
}

pub fn Crossing.is_clean(self) -> Bool { @round.is_safe(@call) }

// The vehicle that kept the mother waiting longest, if she held the brood back.
pub fn Crossing.held_back_for(self) -> Vehicle? {
  claim (result is none) == (@departure == @call)

  // It was too near to stop, and she got to its lane just as it had passed.
  claim if result is some(vehicle) {
    @round.traffic.has(vehicle)
      and vehicle.distance_at(@call) < stop_line + braking_distance
      and @round.brood.time_in(vehicle.lane, @departure).from == vehicle.passing().to
  }

  if @departure == @call { return none }
  @round.traffic.first_where(
    vehicle => not can_stop(vehicle, @call) and blocked_by(vehicle, @round.brood).to == @departure
  )
}

pub fn Crossing.across(self, duck: Duck, time: Int) -> Int {
  @round.brood.across(duck, time - @departure)
}

// When the last duckling steps off the road.
pub fn Crossing.finish(self) -> Int {
  spec far_curb = (@round.far_lane + 1) * lane_width
  claim @across(duckling_count, result - 1) < far_curb <= @across(duckling_count, result)

  @round.brood.time_in(@round.far_lane, @departure).to
}

// Whether a vehicle would have met the brood, had it set off at the call or when it really did.
fn Crossing.alarms(self, vehicle: Vehicle) -> Bool {
  spec as_called = @round.brood.time_in(vehicle.lane, @call)
  spec as_walked = @round.brood.time_in(vehicle.lane, @departure)
  claim result == (vehicle.passing().overlaps(as_called) or vehicle.passing().overlaps(as_walked))

  blocked = blocked_by(vehicle, @round.brood)
  blocked.has(@call) or blocked.has(@departure)
}

// Whether a vehicle stops short of the path, for the ducks or behind someone who did.
fn Crossing.queues(self, vehicle: Vehicle) -> Bool {
  can_stop(vehicle, @call)
    and @round.traffic.any(
      other => other.lane == vehicle.lane and other.arrival <= vehicle.arrival and @alarms(other)
    )
}

fn Crossing.queue_ahead_of(self, vehicle: Vehicle) -> Int {
  claim result >= 0

  ahead = @round.traffic.filter(
    other => other.lane == vehicle.lane and other.arrival < vehicle.arrival and @queues(other)
  )
  ahead.sum(other => other.kind.length + queue_gap)
}

// Where a vehicle's nose comes to rest, or none if it never brakes.
pub fn Crossing.stop_of(self, vehicle: Vehicle) -> Int? {
  if @queues(vehicle) {
    return min(stop_line + @queue_ahead_of(vehicle), vehicle.distance_at(@call) - braking_distance)
  }

  if not @alarms(vehicle) { return none }
  -path_reach - vehicle.kind.length - braking_distance
}

pub fn Crossing.brakes_at(self, vehicle: Vehicle) -> Int? {
  @stop_of(vehicle).map(stop => vehicle.time_at(stop + braking_distance))
}

pub fn Crossing.first_screech(self) -> Int? {
  @round.traffic.filter_map(vehicle => @brakes_at(vehicle)).min()
}

// The distance to a vehicle's nose, braking and all.
pub fn Crossing.distance(self, vehicle: Vehicle, time: Int) -> Int {
  unbraked = vehicle.distance_at(time)
  stop = @stop_of(vehicle) else return unbraked
  braked(unbraked, stop)
}

// Whenever the player calls, no part of a vehicle is over the path while a duck is in its lane.
pub proof fn nobody_is_hurt(crossing: Crossing, vehicle: Vehicle, duck: Duck, time: Int) {
  require crossing.round.traffic.has(vehicle)

  spec nose = crossing.distance(vehicle, time)
  spec into_lane = crossing.across(duck, time) - vehicle.lane * lane_width
  claim if 0 <= into_lane < lane_width {
    nose > path_reach or nose + vehicle.kind.length <= -path_reach
  }
}

// Up to the call, and for ever after a good one, every vehicle keeps its speed.
pub proof fn speeds_are_steady(crossing: Crossing, vehicle: Vehicle, time: Int) {
  require crossing.round.traffic.has(vehicle)

  spec is_steady = crossing.distance(vehicle, time) == vehicle.speed * (vehicle.arrival - time)
  claim if time <= crossing.call or crossing.is_clean() { is_steady }

  // After a bad one, it still does, unless it or a vehicle ahead of it would have met the brood.
  claim is_steady or any other in crossing.round.traffic {
    other.lane == vehicle.lane and other.arrival <= vehicle.arrival and crossing.alarms(other)
  }
}

// Every vehicle that makes a call a bad one brakes, and after a good call none does.
pub proof fn bad_calls_end_in_brakes(crossing: Crossing, vehicle: Vehicle) {
  require crossing.round.traffic.has(vehicle)

  spec brakes = crossing.stop_of(vehicle) is not none
  claim if blocked_by(vehicle, crossing.round.brood).has(crossing.call) { brakes }
  claim if crossing.is_clean() { not brakes }
}

// A vehicle that would have met the brood has begun to brake before the last duckling is off the
// road, and is standing at its stop a second after that.
pub proof fn alarmed_vehicles_come_to_rest(crossing: Crossing, vehicle: Vehicle, time: Int) {
  require crossing.round.traffic.has(vehicle) and crossing.alarms(vehicle)

  claim crossing.brakes_at(vehicle) is some(screech)
    and crossing.call <= screech < crossing.finish()
  claim if time >= crossing.finish() + 1000 {
    crossing.distance(vehicle, time) == crossing.stop_of(vehicle)
  }
}

// Whoever brakes keeps its speed until the screech, never overshoots its stop, and stands there
// from a second and a half later.
pub proof fn brakes_end_at_the_stop(crossing: Crossing, vehicle: Vehicle, time: Int) {
  spec nose = crossing.distance(vehicle, time)
  claim if crossing.stop_of(vehicle) is some(stop) {
    crossing.brakes_at(vehicle) is some(screech)
      and nose >= stop
      and (time >= screech or nose == vehicle.distance_at(time))
      and (time < screech + 1500 or nose == stop)
  }
}

// No vehicle ever reverses, or covers more ground than it would have at its own speed.
pub proof fn nobody_reverses(crossing: Crossing, vehicle: Vehicle, from: Int, to: Int) {
  require from <= to

  spec covered = crossing.distance(vehicle, from) - crossing.distance(vehicle, to)
  claim 0 <= covered <= vehicle.speed * (to - from)

  if crossing.stop_of(vehicle) is some(stop) {
    braking_loses_ground(vehicle.distance_at(from), vehicle.distance_at(to), stop)
  }
}

// No vehicle covers more ground in a later stretch of time than in an earlier one that's as long,
// but for a millimeter of rounding.
pub proof fn nobody_speeds_up(crossing: Crossing, vehicle: Vehicle, earlier: Span, later: Span) {
  require earlier.from <= later.from and 0 <= earlier.to - earlier.from == later.to - later.from

  claim crossing.distance(vehicle, later.from) - crossing.distance(vehicle, later.to)
    <= crossing.distance(vehicle, earlier.from) - crossing.distance(vehicle, earlier.to) + 1

  spec first = Span { from: vehicle.distance_at(earlier.to), to: vehicle.distance_at(earlier.from) }
  spec second = Span { from: vehicle.distance_at(later.to), to: vehicle.distance_at(later.from) }
  if crossing.stop_of(vehicle) is some(stop) { braking_only_slows(first, second, stop) }
}
