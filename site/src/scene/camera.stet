// Perspective. The picture measures the world in meters, and itself in units that the canvas
// scales.
import ../rules/road { Lane, lane_width }
import ../rules/sight { viewpoint }

pub const scene_width = 1320.0
pub const scene_height = 660.0

pub type Point = (F64, F64)

// The road's edges meet here, well off the left of the picture.
const vanishing_x = -850.0
const vanishing_y = 80.0

pub fn to_meters(millimeters: Int) -> F64 { F64(millimeters) / 1000.0 }

pub fn road_width(far_lane: Lane) -> F64 { to_meters((far_lane + 1) * lane_width) }

// How large a thing looks at this distance, compared with its size at the ducks' path.
pub fn scale_at(distance: F64) -> F64 { to_meters(viewpoint) / (to_meters(viewpoint) + distance) }

fn spread(across: F64) -> F64 { 1683.0 + 22.0 * across }

pub fn project(distance: F64, across: F64, up: F64 = 0.0) -> Point {
  scale = scale_at(distance)
  (vanishing_x + spread(across) * scale, vanishing_y + (455.0 - 13.0 * across - 28.0 * up) * scale)
}

// The distance at which a line along the road passes `x` in the picture.
pub fn distance_under(x: F64, across: F64) -> F64 {
  to_meters(viewpoint) * (spread(across) / (x - vanishing_x) - 1.0)
}

// How far down the picture that line is there.
pub fn height_at(x: F64, across: F64, up: F64 = 0.0) -> F64 {
  project(distance_under(x, across), across, up: up).1
}

// A rectangle on the ground, between two distances and two places across the road.
pub fn patch(near: F64, far: F64, from: F64, to: F64) -> List<Point> {
  [project(near, from), project(far, from), project(far, to), project(near, to)]
}
