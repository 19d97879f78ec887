// How a call compares with the openings that were there to be had.
import ./crossing { Crossing }
import ./round { blocked_by }
import ./span { Span }
import ./vehicle { Vehicle }

// `culprit` is the first vehicle that was in the way, and `miss` is the time to the nearest
// opening.
pub type Outcome =
  | no_call
  | clean(call: Int, opening: Span)
  | early(culprit: Vehicle, miss: Int)
  | late(culprit: Vehicle, miss: Int)

pub fn outcome_of(attempt: Crossing?) -> Outcome {
  crossing = attempt else return :no_call
  (round, call) = (crossing.round, crossing.call)
  nearest =
    round.openings().min_by(opening => miss(opening, call)) else panic("every round has an opening")
  in_the_way = round.traffic.filter(vehicle => blocked_by(vehicle, round.brood).has(call))
  culprit = in_the_way.min_by(vehicle => vehicle.arrival) else return :clean(call, nearest)
  if call < nearest.from {
    :early(culprit, miss(nearest, call))
  } else {
    :late(culprit, miss(nearest, call))
  }
}

fn miss(opening: Span, call: Int) -> Int {
  max(0, max(opening.from - call, call - (opening.to - 1)))
}
