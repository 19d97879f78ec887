// One go at a road, from the first look at it until everyone is in the pond.
import ./brood { Duck, Place, RollCall, duckling_count }
import ./crossing { Crossing, alarmed_vehicles_come_to_rest }
import ./guess { Guess, vehicles_to_place }
import ./level { Level }
import ./road { lane_width, path_reach }
import ./round { Round, blocked_by, time_limit }
import ./traffic { gathering_time }
import ./vehicle { Vehicle }

// The round goes on for this long after the road is clear, while the ducklings reach the water.
const settling_time = 2200

// After the last guess, time stays frozen for this long, to show where the vehicles really are.
const reveal_time = 1250

const run_up = 2500

// A still is one moment of a round that has been wound back.
pub type Phase = ready | watching | guessing | crossing | over | still

pub type Play {
  pub readonly level: Level,
  pub readonly round: Round,
  pub readonly phase: Phase = :ready,
  pub readonly now: Int = -gathering_time,
  pub readonly crossing: Crossing? = none,
  pub readonly to_place: List<Vehicle> = [],
  pub readonly guesses: List<Guess> = [],
  pause: Size = 0,
}
  // The call was made in time, and about this round's traffic.
  claim if @crossing is some(crossing) {
    crossing.round == @round and 0 <= crossing.call < time_limit
  }
  claim match @phase {
    :ready | :watching => @crossing is none and @now < time_limit and @pause == 0
    :guessing => @crossing?.call == @now
    :crossing => @crossing is not none and @now < @end()
    :over => @now == @end()
    :still => @now <= @end()
  }
  claim @to_place.is_empty() == (@phase != :guessing)

pub fn Play.new(level: Level, round: Round) -> Play {
  claim result.round == round and result.phase == :ready and result.now == -gathering_time

  Play { level, round }
}

pub fn Play.start(edit self) {
  // Starting uses up none of the round, so every opening is still to come.
  claim @round == old @round and @crossing == old @crossing and @now == old @now
  claim @phase == if old @phase == :ready { Phase.watching } else { old @phase }

  if @phase == :ready { @phase = :watching }
}

pub fn Play.can_call(self) -> Bool { @phase == :watching and @now >= 0 }

pub fn Play.call(edit self) {
  // A second press can't change a call.
  claim if old @phase != :watching { identical(self, old self) }

  // The first is taken at the moment that it's made.
  claim if old @phase == :watching and @now >= 0 { @crossing?.call == @now }
  claim @round == old @round and @now == old @now

  if not @can_call() { return }
  @crossing = Crossing(@round, @now)
  @to_place = vehicles_to_place(@round.traffic, @level.hedge(), @now)
  @phase = if @to_place.is_empty() { :crossing } else { :guessing }
}

// Places the vehicle that's being asked about, or passes over it if `distance` is none.
pub fn Play.answer(edit self, distance: Int?) {
  // No answer changes what happens on the road.
  claim @round == old @round and @crossing == old @crossing and @now == old @now

  // A guess is kept as it was made, about the vehicle that was asked for, at the frozen moment.
  claim if old @to_place.first() is some(asked) and distance is some(given) {
    @guesses == old @guesses + [Guess { vehicle: asked, time: @now, distance: given }]
  } else {
    @guesses == old @guesses
  }

  if @to_place.is_empty() { return }
  vehicle = @to_place.remove(0)
  if distance is some(placed) {
    @guesses.push(Guess { vehicle, time: @now, distance: placed })
    @pause = reveal_time
  }

  if @to_place.is_empty() { @phase = :crossing }
}

pub fn Play.end(self) -> Int {
  crossing = @crossing else return time_limit
  crossing.finish() + settling_time
}

pub fn Play.is_running(self) -> Bool { @phase is :watching | :crossing }

pub fn Play.advance(edit self, elapsed: Size) {
  claim @round == old @round and @crossing == old @crossing

  // While the player watches, the round keeps the clock's pace. It never runs back or ahead.
  claim if old @phase == :watching { @now == min(old @now + elapsed, time_limit) }
  claim old @now <= @now <= old @now + elapsed

  if not @is_running() { return }
  (paused, end) = (min(elapsed, @pause), @end())
  @pause -= paused
  @now = min(@now + elapsed - paused, end)
  if @now == end { @phase = :over }
}

pub fn Play.distance(self, vehicle: Vehicle) -> Int {
  crossing = @crossing else return vehicle.distance_at(@now)
  crossing.distance(vehicle, @now)
}

// Once the call and the guesses can't be taken back, the hedge thins to show what was behind it.
pub fn Play.is_hedge_solid(self) -> Bool {
  // For as long as it hides anything from the player, no vehicle changes speed for any reason.
  claim if result {
    every vehicle in @round.traffic {
      @distance(vehicle) == vehicle.speed * (vehicle.arrival - @now)
    }
  }

  claim if @phase == :watching or not @to_place.is_empty() { result }

  @phase is :ready | :watching | :guessing
}

fn Play.time_under_way(self) -> Int {
  crossing = @crossing else return 0
  @now - crossing.departure
}

pub fn Play.across(self, duck: Duck) -> Int { @round.brood.across(duck, @time_under_way()) }

pub fn Play.place_of(self, duck: Duck) -> Place {
  claim (result == :waiting) == (@across(duck) < 0)
  claim (result == :across) == (@across(duck) >= (@round.far_lane + 1) * lane_width)

  @round.brood.place(duck, @round.far_lane, @time_under_way())
}

pub fn Play.roll_call(self) -> RollCall {
  claim result.waiting + result.on_road + result.across == duckling_count
  claim every duck in 1..=duckling_count {
    (duck <= result.across) == (@place_of(duck) == :across)
      and (duck > duckling_count - result.waiting) == (@place_of(duck) == :waiting)
  }

  @round.brood.roll_call(@round.far_lane, @time_under_way())
}

pub fn Play.seconds_left(self) -> Int { (time_limit - @now.clamp(0, time_limit)).ceil_div(1000) }

// The round as it stood at another moment.
pub fn Play.still_at(self, time: Int) -> Play {
  claim result.round == @round and result.crossing == @crossing
  claim if -gathering_time <= time <= @end() { result.now == time }

  Play { ..self, phase: :still, now: min(max(time, -gathering_time), @end()), to_place: [] }
}

// The round running again from a little before `call`, as it would have gone with that call.
pub fn Play.rerun(self, call: Int) -> Play {
  require 0 <= call < time_limit

  claim result.round == @round and result.crossing?.call == call

  guesses = @guesses.filter(guess => guess.time == call)
  crossing = Crossing(@round, call)
  Play { ..self, phase: :crossing, now: call - run_up, crossing, to_place: [], guesses }
}

// The rest of this file is about what the page draws from, so it covers replays and stills too.

// No part of a vehicle is over the path while a duck is in its lane.
pub proof fn nobody_is_shown_hurt(play: Play, vehicle: Vehicle, duck: Duck) {
  require play.round.traffic.has(vehicle)

  spec nose = play.distance(vehicle)
  claim if 0 <= play.across(duck) - vehicle.lane * lane_width < lane_width {
    nose > path_reach or nose + vehicle.kind.length <= -path_reach
  }
}

// A play shows its crossing's vehicles and ducks, so all that's proved of their movement holds
// here. Until there's a bad call, every vehicle is where its own speed puts it.
pub proof fn a_play_shows_its_crossing(play: Play, vehicle: Vehicle, duck: Duck) {
  require play.round.traffic.has(vehicle)

  claim if play.crossing is some(crossing) {
    play.distance(vehicle) == crossing.distance(vehicle, play.now)
      and play.across(duck) == crossing.across(duck, play.now)
  }

  claim play.distance(vehicle) == vehicle.speed * (vehicle.arrival - play.now)
    or (play.crossing is some(crossing)
      and crossing.call < play.now
      and not play.round.is_safe(crossing.call))
}

// When a round ends, everyone is past the far curb, or else nobody called and everyone is waiting.
pub proof fn nobody_is_left_on_the_road(play: Play, duck: Duck) {
  require play.phase == :over

  claim if play.crossing is none {
    play.across(duck) < 0 and play.roll_call().waiting == duckling_count
  } else {
    play.across(duck) >= (play.round.far_lane + 1) * lane_width
      and play.roll_call().across == duckling_count
  }
}

// When a round ends, each vehicle that made the call a bad one has screeched, and is at its stop.
pub proof fn culprits_have_stopped(play: Play, crossing: Crossing, vehicle: Vehicle) {
  require play.phase == :over and play.crossing == crossing
  require play.round.traffic.has(vehicle)
    and blocked_by(vehicle, play.round.brood).has(crossing.call)

  claim crossing.brakes_at(vehicle) is some(screech) and screech < play.now
  claim play.distance(vehicle) == crossing.stop_of(vehicle)

  alarmed_vehicles_come_to_rest(crossing, vehicle, play.now)
}

// Slow changes only how the road's time is cut into frames, and that leaves no trace in a play. So
// the same call, by the road's clock, has the same report, diagram and stars at either pace.
pub proof fn frames_leave_no_trace(play: Play, first: Size, second: Size) {
  require Size.of(first + second) is not none

  claim advanced(advanced(play, first), second) == advanced(play, first + second)
}

fn advanced(take play: Play, elapsed: Size) -> Play {
  play.advance(elapsed)
  play
}
