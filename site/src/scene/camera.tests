import ../rules/level { Level }
import ../rules/sight { view_limit }

fn x_of(distance: Int, lane: Lane) -> F64 {
  project(to_meters(distance), to_meters(road.lane_middle(lane))).0
}

test "the rules' lines of sight are the picture's" (level: Level, lane: Lane) {
  (nearest, stretch) = (level.hedge().stretch(0), level.hedge().stretch(lane))
  expect x_of(stretch.from, lane).is_near(x_of(nearest.from, 0), 0.1)
  expect x_of(stretch.to, lane).is_near(x_of(nearest.to, 0), 0.1)
  expect x_of(view_limit(lane), lane).is_near(0.0, 3.0)
}

expect distance_under(project(31.0, 4.5).0, 4.5).is_near(31.0, 0.001)
