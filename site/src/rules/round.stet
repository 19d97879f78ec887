// One round's traffic, and the moments at which the brood can safely set off through it.
import ./brood { Brood }
import ./road { Lane }
import ./span { Span }
import ./vehicle { Vehicle }

// The brood is ready at time 0, and the player has this long to call.
pub const time_limit = 30_000

// An opening any shorter than this would be a matter of luck.
pub const shortest_opening = 800

pub type Opening = Span where 0 <= it.from and it.from + shortest_opening <= it.to <= time_limit

// The departures that would have the brood in this vehicle's lane while it's over their path.
pub fn blocked_by(vehicle: Vehicle, brood: Brood) -> Span {
  claim result.from < result.to

  (passing, in_lane) = (vehicle.passing(), brood.time_in(vehicle.lane))
  Span { from: passing.from - in_lane.to + 1, to: passing.to - in_lane.from }
}

pub proof fn blocked_by_is_exact(vehicle: Vehicle, brood: Brood, departure: Int) {
  spec in_lane = brood.time_in(vehicle.lane, departure)
  claim blocked_by(vehicle, brood).has(departure) == vehicle.passing().overlaps(in_lane)
}

pub type Round {
  pub readonly far_lane: Lane,
  pub readonly brood: Brood,
  pub readonly traffic: List<Vehicle>,
  promised: Opening,
}
  claim every vehicle in @traffic { not blocked_by(vehicle, @brood).overlaps(@promised) }
  claim every vehicle in @traffic { vehicle.lane <= @far_lane }

// This is the only way to make a round. It leaves out any vehicle that would spoil the promised
// opening, so whatever proposes the traffic needs no proof of its own.
pub fn Round.new(far_lane: Lane, brood: Brood, proposed: [Vehicle], promised: Opening) -> Round {
  claim result.far_lane == far_lane and result.brood == brood

  // An empty road would keep every other rule, so no more is left out than has to be.
  claim every vehicle in result.traffic { proposed.has(vehicle) }
  claim every vehicle in proposed {
    result.traffic.has(vehicle)
      or vehicle.lane > far_lane
      or blocked_by(vehicle, brood).overlaps(promised)
  }

  traffic = proposed.filter(
    vehicle => vehicle.lane <= far_lane and not blocked_by(vehicle, brood).overlaps(promised)
  )
  Round { far_lane, brood, traffic, promised }
}

pub fn Round.is_safe(self, departure: Int) -> Bool {
  @traffic.all(vehicle => not blocked_by(vehicle, @brood).has(departure))
}

pub proof fn every_round_has_an_opening(round: Round) {
  claim any opening: Opening {
    every departure in opening.from..opening.to { round.is_safe(departure) }
  }

  // The promised opening is one.
  prove every departure in round.promised.from..round.promised.to { round.is_safe(departure) }
}

// Every safe opening, earliest first.
pub fn Round.openings(self) -> List<Span> {
  claim every time: Int {
    (any opening in result { opening.has(time) }) == (0 <= time < time_limit and @is_safe(time))
  }

  // Each is listed once, in one piece, and one of them is long enough to be taken on purpose.
  claim span.are_apart_and_in_order(result)
  claim every opening in result { opening.from == 0 or not @is_safe(opening.from - 1) }
  claim every opening in result { opening.to == time_limit or not @is_safe(opening.to) }
  claim any opening in result { opening.length() >= shortest_opening }

  var openings: List<Span> = [Span { from: 0, to: time_limit }]
  for vehicle in @traffic {
    invariant every opening in openings { 0 <= opening.from and opening.to <= time_limit }
    invariant any opening in openings {
      opening.from <= @promised.from and @promised.to <= opening.to
    }

    openings = span.without(openings, blocked_by(vehicle, @brood))
  }

  openings
}

// The times when one lane is clear for long enough to cross it, whatever the others are doing.
pub fn Round.gaps_in(self, lane: Lane) -> List<Span> {
  needed = @brood.time_in(lane)
  var gaps: List<Span> = [Span { from: needed.from, to: time_limit + needed.to }]
  for vehicle in @traffic {
    if vehicle.lane == lane { gaps = span.without(gaps, vehicle.passing()) }
  }

  gaps.filter(gap => gap.length() >= needed.length())
}
