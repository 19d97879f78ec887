// The player's guesses, as they're made and once the truth is out.
import ../rules/guess { Guess, Query }
import ../rules/road { lane_middle }
import ../rules/sight { Hedge }
import ./brush { Brush, white }
import ./bubble { Bubble, paint_bubble }
import ./camera { patch, project, to_meters }
import ./vehicles { paint_vehicle }

// A guess fades for this long after the traffic moves on.
const fading_time = 900.0

// `marker` is none until the player has moved it.
pub fn paint_question(brush: Brush, hedge: Hedge, query: Query, marker: Int?) {
  vehicle = query.vehicle
  (stretch, across) = (hedge.stretch(vehicle.lane), to_meters(lane_middle(vehicle.lane)))
  lane = patch(to_meters(stretch.from), to_meters(stretch.to), across - 1.5, across + 1.5)
  brush.faded(0.8).polygon(lane, 0x565b66)
  brush.faded(0.8).line(lane + [lane[0]], 1.5, white)
  distance = marker else query.start
  paint_vehicle(brush, vehicle, distance)
  roof = project(
    to_meters(distance + vehicle.kind.length / 2),
    across,
    up: if vehicle.kind.build == :small { 2.6 } else { 4.0 },
  )
  hint = if query.start < query.room.middle() { "← Drag me" } else { "Drag me →" }
  words = if marker is none { hint } else { "Here?" }
  paint_bubble(brush, Bubble { tip: roof, words, size: 0.85 })
}

pub fn paint_guess(brush: Brush, guess: Guess, now: Int) {
  opacity = 1.0 - F64((now - guess.time).abs()) / fading_time
  if opacity <= 0.0 { return }
  across = to_meters(lane_middle(guess.vehicle.lane))
  (guessed, actual) = (to_meters(guess.distance), to_meters(guess.vehicle.distance_at(guess.time)))
  paint_vehicle(brush.faded(0.35 * opacity), guess.vehicle, guess.distance)
  ends = [project(guessed, across - 1.2), project(actual, across - 1.2)]
  brush.faded(opacity).line(ends, 3, white)
  for end in ends { brush.faded(opacity).dot(end, 4.5, white) }
  tip = project(guessed + 1.5, across, up: 3)
  paint_bubble(brush.faded(opacity), Bubble { tip, words: "Your guess", size: 0.7 })
}
