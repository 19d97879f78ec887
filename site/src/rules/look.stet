// The eye test's looks. In each, one vehicle drives in behind the hedge, and time freezes.
import json { Json }
import random { Rng }
import ./brood { Brood }
import ./guess { Query }
import ./level { Level }
import ./play { Play }
import ./round { Round, time_limit }
import ./span { Span }
import ./vehicle { Build, Kind, Paint, Speed, Vehicle }

const test_road = Level.morning
pub const look_count = 24

// What every look is shown against: the brood, waiting by an empty road.
pub const waiting_brood = Play(test_road, empty_road())

fn empty_road() -> Round {
  brood = Brood { delays: [0, 0, 0, 0, 0, 0, 0] }
  Round(test_road.far_lane, brood, [], Span { from: 0, to: time_limit })
}

// Every vehicle's nose can be put anywhere that the hedge hides a bus. If short ones could go
// farther back, pushing each to the end would look like a bias.
const placing_room = Span { from: 6500, to: 38_000 }

// A vehicle gets here, just outside the picture, this long after its look begins.
const entrance = 85_000
const lead_in = 500

pub table Pace | speed: Speed {
  slow         | 7
  fast         | 11
}

pub Pace is Json

type Truth = Int where 12_000 <= it <= 30_000

// `distance` is where its nose is when time freezes, and `start` is where the marker begins.
pub data Look { kind: Kind, paint: Paint, pace: Pace, distance: Truth, start: Int }
  where start == 8000 or start == 37_000

pub Look is Json

pub fn Look.vehicle(self) -> Vehicle {
  speed = @pace.speed
  Vehicle { kind: @kind, paint: @paint, lane: 0, speed, arrival: lead_in + entrance / speed }
}

// Where its nose is, this long after the look began.
pub fn Look.nose_at(self, time: Int) -> Int { max(@distance, @vehicle().distance_at(time)) }

pub fn Look.is_frozen_at(self, time: Int) -> Bool { @nose_at(time) == @distance }

// A drag holds the nose. Held by their middles, a bus and a scooter that were dropped on one spot
// would have their noses meters apart, which would look like a bias too.
pub fn Look.query(self) -> Query {
  claim result.room == Span { from: 6500, to: 38_000 } and result.grip == 0

  Query { vehicle: @vehicle(), room: placing_room, start: @start, grip: 0 }
}

// A vehicle keeps its speed until time freezes. It's then at its true distance, with the hedge
// reaching at least 5 m past each end of it, and there's room to put it there.
pub proof fn a_look_freezes_behind_the_hedge(look: Look, time: Size) {
  spec hedge = test_road.hedge().stretch(look.vehicle().lane)
  claim look.is_frozen_at(time + 1)
    or look.nose_at(time) - look.nose_at(time + 1) == look.pace.speed
  claim if look.is_frozen_at(time) {
    look.is_frozen_at(time + 1)
      and look.nose_at(time) == look.distance
      and hedge.from + 5000 <= look.distance <= hedge.to - look.kind.length - 5000
      and placing_room.has(look.distance)
  }

  claim not look.is_frozen_at(0) and look.is_frozen_at(12_000)
}

// Everything else is drawn apart from the distances, so nothing hints at them.
pub fn draw_looks(seed: Int) -> List<Look> {
  var rng = random.new(seed)
  distances = rng.sample(List.filled_by(19, step => 12_000 + 1000 * step), 6)
  (small, large) = (deal_kinds(:small, edit rng), deal_kinds(:large, edit rng))
  var starts = [8000, 8000, 8000, 37_000, 37_000, 37_000]
  rng.shuffle(edit starts)

  var looks = List<Look>()
  for index, distance in distances {
    for kind in [small[index], large[index]] {
      for pace in Pace.all {
        paint = Paint.all[rng.below(Paint.all.size)]
        looks.push(Look { kind, paint, pace, distance, start: starts[index] })
      }
    }
  }

  rng.shuffle(edit looks)
  looks
}

// Each of a build's three kinds, twice over.
fn deal_kinds(build: Build, edit rng: Rng) -> List<Kind> {
  var kinds = Kind.all.filter(kind => kind.build == build).flat_map(kind => [kind, kind])
  rng.shuffle(edit kinds)
  kinds
}
