// How a call compares with the openings that were there to be had.
import ./crossing { Crossing }
import ./round { blocked_by, time_limit }
import ./span { Span }
import ./vehicle { Vehicle }

// `culprit` is the first vehicle that was in the way, and `miss` is the time to the nearest
// opening.
pub type Outcome =
  | no_call
  | clean(call: Int, opening: Span)
  | early(culprit: Vehicle, miss: Int)
  | late(culprit: Vehicle, miss: Int)

pub fn outcome_of(attempt: Crossing?) -> Outcome {
  claim (result is :no_call) == (attempt is none)
  claim if attempt is some(crossing) and 0 <= crossing.call < time_limit {
    is_true_of(crossing, result)
  }

  crossing = attempt else return :no_call
  (round, call) = (crossing.round, crossing.call)
  nearest =
    round.openings().min_by(opening => miss(opening, call)) else panic("every round has an opening")
  if crossing.is_clean() { return :clean(call, nearest) }
  in_the_way = round.traffic.filter(vehicle => blocked_by(vehicle, round.brood).has(call))
  culprit = in_the_way.min_by(vehicle => vehicle.arrival) else panic("a bad call has a culprit")
  prove not nearest.has(call)
  if call < nearest.from {
    :early(culprit, miss(nearest, call))
  } else {
    :late(culprit, miss(nearest, call))
  }
}

fn miss(opening: Span, call: Int) -> Int {
  max(0, max(opening.from - call, call - (opening.to - 1)))
}

// A clean call is in the opening that's named. A bad one is blamed on a vehicle that was in the
// way, and would have been safe that much later or earlier, but at no nearer moment.
spec fn is_true_of(crossing: Crossing, outcome: Outcome) -> Bool {
  (call, openings) = (crossing.call, crossing.round.openings())
  match outcome {
    :no_call => false
    :clean(time, opening) =>
      crossing.is_clean() and time == call and openings.has(opening) and opening.has(call)
    :early(culprit, gap) => is_missed_by(crossing, culprit, gap)
      and any opening in openings { opening.from == call + gap }
    :late(culprit, gap) => is_missed_by(crossing, culprit, gap)
      and any opening in openings { opening.to - 1 == call - gap }
  }
}

spec fn is_missed_by(crossing: Crossing, culprit: Vehicle, gap: Int) -> Bool {
  (round, call) = (crossing.round, crossing.call)
  gap > 0
    and round.traffic.has(culprit)
    and blocked_by(culprit, round.brood).has(call)
    and every opening in round.openings() {
      opening.to - 1 <= call - gap or call + gap <= opening.from
    }
}
