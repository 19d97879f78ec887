// Makes up a round from a seed.
//
// Each vehicle blocks a span of departures. So the traffic is laid out as runs of overlapping
// spans, with an opening left between one run and the next.
import random { Rng }
import ./brood { Brood, Delay, duckling_count }
import ./level { Level }
import ./round { Round, blocked_by, time_limit }
import ./sight { comes_into_view, screens }
import ./span { Span }
import ./vehicle { Kind, Paint, Vehicle }

// The player watches for this long before time 0, while the brood walks to the curb.
pub const gathering_time = 4500

const shortest_look = 1500
const glance = 250
const following_gap = 9000

// A vehicle has left the picture by the time that its nose is here.
const out_of_view = -32_000

pub fn make_round(level: Level, seed: Int) -> Round {
  var rng = random.stream(seed, Int(level))
  brood = make_brood(level, edit rng)
  var planner = Planner { level, brood, rng }
  promised = planner.plan()
  Round(level.far_lane, brood, planner.traffic, promised)
}

// The ducklings share out half of the dawdling, and the last one does the rest.
fn make_brood(level: Level, edit rng: Rng) -> Brood {
  var delays: List<Delay> = [0, level.straggle]
  for _ in 1..duckling_count { delays.push(rng.below(level.straggle / 2)) }
  Brood { delays: delays.sorted() }
}

type Planner {
  level: Level,
  brood: Brood,
  rng: Rng,
  traffic: List<Vehicle> = [],
  blocked_until: Int = 0,
}

// Fills the round with traffic, and returns the opening that has the level's full length.
fn Planner.plan(edit self) -> Span {
  // Time 0 is blocked, so that going at once never works.
  @add_run(-@rng.below(300))
  if @rng.chance(0.5) { @add_lesser_opening() }
  promised = Span { from: @blocked_until, to: @blocked_until + @level.opening }
  @add_run(promised.to)
  while @blocked_until < time_limit { @add_lesser_opening() }
  promised
}

fn Planner.add_lesser_opening(edit self) {
  @add_run(@blocked_until + @level.opening * @rng.between(60, 90) / 100)
}

// Blocks the departures from `start` on, with a few vehicles. The gaps between them are too short.
fn Planner.add_run(edit self, start: Int) {
  @blocked_until = start
  @add_vehicle(start)
  for _ in 0..@rng.between(1, 2) {
    @add_vehicle(max(start, @blocked_until - @rng.between(500, 2200)))
  }
}

// Adds a vehicle that blocks the departures from `start` on, unless no lane has room for one.
fn Planner.add_vehicle(edit self, start: Int) {
  for _ in 0..100 {
    var vehicle = @pick_vehicle()
    vehicle.arrival += start - blocked_by(vehicle, @brood).from
    if @has_room_for(vehicle) {
      @blocked_until = max(@blocked_until, blocked_by(vehicle, @brood).to)
      @traffic.push(vehicle)
      return
    }
  }
}

// No two vehicles that are near each other have the same paint, so a name picks out just one.
fn Planner.pick_vehicle(edit self) -> Vehicle {
  kind = Kind.all[@rng.below(Kind.all.size)]
  recent = @traffic[max(0, @traffic.size - 5)..].map(vehicle => vehicle.paint)
  paints = Paint.all.filter(paint => not recent.has(paint))
  Vehicle {
    kind,
    paint: paints[@rng.below(paints.size)],
    lane: @rng.between(0, @level.far_lane),
    speed: @rng.between(kind.slowest, kind.fastest),
    arrival: 0,
  }
}

fn Planner.has_room_for(self, vehicle: Vehicle) -> Bool {
  if not @traffic.all(other => keep_apart(vehicle, other)) { return false }
  traffic = @traffic + [vehicle]
  traffic.all(one => @time_in_plain_view(one, traffic) >= shortest_look)
}

fn Planner.time_in_plain_view(self, vehicle: Vehicle, traffic: [Vehicle]) -> Int {
  first = max(comes_into_view(vehicle), -gathering_time)
  var total = 0
  for time in first + glance..=@level.hedge().time_hidden(vehicle).from by glance {
    if not traffic.any(other => screens(other, vehicle, time)) { total += glance }
  }

  total
}

// Speeds are steady, so a gap that's wide enough at both ends of the picture is so in between.
fn keep_apart(one: Vehicle, other: Vehicle) -> Bool {
  if one.lane != other.lane { return true }
  (leader, follower) = if one.arrival < other.arrival { (one, other) } else { (other, one) }
  [comes_into_view(follower), leader.time_at(out_of_view)].all(
    time => time > leader.time_at(out_of_view)
      or follower.distance_at(time) - leader.distance_at(time) >= leader.kind.length + following_gap
  )
}
