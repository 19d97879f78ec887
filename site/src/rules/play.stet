// One go at a road, from the first look at it until everyone is in the pond.
import ./brood { Duck, Place, RollCall }
import ./crossing { Crossing }
import ./guess { Guess, vehicles_to_place }
import ./level { Level }
import ./round { Round, time_limit }
import ./traffic { gathering_time }
import ./vehicle { Vehicle }

// The round goes on for this long after the road is clear, while the ducklings reach the water.
const settling_time = 2200

// After the last guess, time stays frozen for this long, to show where the vehicles really are.
const reveal_time = 1250

const run_up = 2500

pub type Phase = ready | watching | guessing | crossing | over

pub type Play {
  pub readonly level: Level,
  pub readonly round: Round,
  pub readonly phase: Phase = :ready,
  pub readonly now: Int = -gathering_time,
  pub readonly crossing: Crossing? = none,
  pub readonly to_place: List<Vehicle> = [],
  pub readonly guesses: List<Guess> = [],
  pause: Int = 0,
}

pub fn Play.new(level: Level, round: Round) -> Play { Play { level, round } }

pub fn Play.start(edit self) {
  if @phase == :ready { @phase = :watching }
}

pub fn Play.can_call(self) -> Bool { @phase == :watching and @now >= 0 }

pub fn Play.call(edit self) {
  // A second press can't change a call.
  claim if old @phase != :watching { identical(self, old self) }

  if not @can_call() { return }
  @crossing = Crossing(@round, @now)
  @to_place = vehicles_to_place(@round.traffic, @level.hedge(), @now)
  @phase = if @to_place.is_empty() { :crossing } else { :guessing }
}

// Places the vehicle that's being asked about, or passes over it if `distance` is none.
pub fn Play.answer(edit self, distance: Int?) {
  // No answer changes what happens on the road.
  claim @crossing == old @crossing and @now == old @now

  if @to_place.is_empty() { return }
  vehicle = @to_place.remove(0)
  if distance is some(placed) {
    @guesses.push(Guess { vehicle, time: @now, distance: placed })
    @pause = reveal_time
  }

  if @to_place.is_empty() { @phase = :crossing }
}

pub fn Play.end(self) -> Int {
  crossing = @crossing else return time_limit
  crossing.finish() + settling_time
}

pub fn Play.is_running(self) -> Bool { @phase is :watching | :crossing }

pub fn Play.advance(edit self, elapsed: Size) {
  if not @is_running() { return }
  paused = min(elapsed, @pause)
  @pause -= paused
  @now = min(@now + elapsed - paused, @end())
  if @now == @end() { @phase = :over }
}

pub fn Play.distance(self, vehicle: Vehicle) -> Int {
  crossing = @crossing else return vehicle.distance_at(@now)
  crossing.distance(vehicle, @now)
}

fn Play.time_under_way(self) -> Int {
  crossing = @crossing else return 0
  @now - crossing.departure
}

pub fn Play.across(self, duck: Duck) -> Int { @round.brood.across(duck, @time_under_way()) }

pub fn Play.place_of(self, duck: Duck) -> Place {
  @round.brood.place(duck, @round.far_lane, @time_under_way())
}

pub fn Play.roll_call(self) -> RollCall {
  @round.brood.roll_call(@round.far_lane, @time_under_way())
}

pub fn Play.seconds_left(self) -> Int { (time_limit - @now.clamp(0, time_limit)).ceil_div(1000) }

// The round as it stood at another moment.
pub fn Play.still_at(self, time: Int) -> Play {
  Play { ..self, phase: :over, now: min(max(time, -gathering_time), @end()) }
}

// The round running again from a little before `call`, as it would have gone with that call.
pub fn Play.rerun(self, call: Int) -> Play {
  guesses = @guesses.filter(guess => guess.time == call)
  Play { ..self, phase: :crossing, now: call - run_up, crossing: Crossing(@round, call), guesses }
}
