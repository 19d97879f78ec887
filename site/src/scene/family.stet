// Where each duck is in the picture, and what it's doing.
import ../rules/brood { Duck, ducklings, mother }
import ../rules/crossing { Crossing }
import ../rules/play { Play }
import ../rules/road { lane_width }
import ../rules/traffic { gathering_time }
import ./brush { between }
import ./camera { Point, project, to_meters }
import ./ducks { Pose }
import ./landscape { pond_center }

pub const everyone: List<Duck> = [mother] + ducklings

// The water begins this far beyond the road.
const shore = 3200

// Each has its own place to paddle, measured from the middle of the pond.
const moorings: List<Point> = [
  (42, -12), (-4, -16), (-42, -8), (68, 12), (28, 16), (-8, 18), (-42, 24),
]

pub fn pose_of(play: Play, duck: Duck) -> Pose {
  if play.crossing is some(crossing) and play.now > crossing.call {
    return crossing_pose(crossing, duck, play.now)
  }

  (x, y) = on_path(duck, play.across(duck))
  to_go = F64(max(0, -play.now)) / F64(gathering_time)
  is_walking = to_go > 0.0 and play.phase != :ready
  Pose {
    place: (x - (70.0 + 16.0 * F64(duck)) * to_go, y + (52.0 - 9.0 * F64(duck)) * to_go),
    gait: if is_walking { :walking } else { :standing },
  }
}

fn crossing_pose(crossing: Crossing, duck: Duck, now: Int) -> Pose {
  round = crossing.round
  is_cross = crossing.first_screech() is some(screech) and now >= screech
  waterline = (round.far_lane + 1) * lane_width + shore
  across = crossing.across(duck, now)
  if across < waterline {
    gait: ducks.Gait = if across > round.brood.across(duck, 0) { :walking } else { :standing }
    return Pose { place: on_path(duck, across), gait, is_cross }
  }

  afloat = now - crossing.departure - round.brood.time_to(duck, waterline)
  glide = 1.0 - (-F64(afloat) / 600.0).exp()
  (start, center, mooring) = (on_path(duck, waterline), pond_center(round.far_lane), moorings[duck])
  place =
    (between(start.0, center.0 + mooring.0, glide), between(start.1, center.1 + mooring.1, glide))
  Pose { place, gait: :swimming, is_cross }
}

// The ducklings weave from one side of the path to the other.
fn on_path(duck: Duck, across: Int) -> Point {
  weave = if duck == mother { 0.0 } else { 0.2 + 0.3 * (1.3 * to_meters(across)).sin() }
  project(weave, to_meters(across))
}
