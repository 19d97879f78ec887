// How each kind of vehicle looks.
import ../rules/road { lane_middle }
import ../rules/vehicle { Paint, Vehicle }
import ./body { Body, box, ring }
import ./brush { Brush, Color, ink }
import ./camera { patch, to_meters }

const glass = 0x2f4a63
const cream = 0xf7f0de

table color_of(paint: Paint) -> Color {
  :red    => 0xe2402f
  :orange => 0xf5861f
  :yellow => 0xf8d22c
  :blue   => 0x2f86e6
  :purple => 0x8d55d6
  :pink   => 0xf98fc0
  :white  => 0xf4f4f0
}

// `lamps` is how bright its headlamps are, from 0 to 1.
pub fn paint_vehicle(
  brush: Brush,
  vehicle: Vehicle,
  distance: Int,
  lamps: F64 = 0.0,
  dip: F64 = 0.0,
) {
  (nose, across) = (to_meters(distance), to_meters(lane_middle(vehicle.lane)))
  (length, half_width) = (to_meters(vehicle.kind.length), to_meters(vehicle.kind.width) / 2.0)
  body = Body { brush, nose, across, half_width, dip: dip / length }
  shadow = patch(nose - 0.2, nose + length + 0.2, across - half_width - 0.25, across + half_width)
  brush.faded(0.3).polygon(shadow, ink)

  color = color_of(vehicle.paint)
  match vehicle.kind {
    :scooter => paint_scooter(body, color)
    :mini => paint_mini(body, color)
    :sports_car => paint_sports_car(body, color)
    :van => paint_van(body, color)
    :truck => paint_truck(body, color)
    :bus => paint_bus(body, color)
  }

  match vehicle.kind {
    :scooter => body.headlamps(0.95, [0.0], lamps)
    :sports_car => body.headlamps(0.42, [-0.7, 0.7], lamps)
    else => body.headlamps(0.7, [-0.7, 0.7], lamps)
  }
}

fn paint_scooter(body: Body, color: Color) {
  body.wheels([0.45, 2.1], 0.32)
  body.block([(0.6, 0.35), (1.3, 0.85), (2.4, 0.85), (2.6, 0.4)], color)
  body.block([(1.1, 0.85), (0.8, 1.5), (1.5, 1.55), (1.9, 0.85)], 0x3d4a5c)
  body.block([(0, 0.4), (0.2, 1.15), (0.5, 1.15), (0.8, 0.35)], color)
  body.ball((1.1, 1.8), 0.33, color)
  body.ball((0.85, 1.8), 0.18, 0xf3c9a0)
}

fn paint_mini(body: Body, color: Color) {
  body.block([(0, 0.25), (0, 0.8), (0.3, 0.95), (3.6, 0.95), (3.6, 0.25)], color)
  body.block([(0.9, 0.95), (1.3, 1.55), (3.3, 1.55), (3.55, 0.95)], color)
  body.on_front((0.94, 1.01), (1.25, 1.48), 0.86, glass)
  body.on_side([(1.15, 1), (1.45, 1.45), (3.15, 1.45), (3.3, 1)], glass)
  body.on_front((0, 0.38), (0, 0.62), 0.4, ink)
  body.wheels([0.7, 2.9], 0.34)
}

fn paint_sports_car(body: Body, color: Color) {
  body.block([(0, 0.2), (0, 0.5), (1.4, 0.75), (4.4, 0.8), (4.4, 0.2)], color)
  body.block(box(4, 4.4, 0.8, 1.05), ink)
  body.block([(1.5, 0.75), (2.2, 1.2), (3, 1.2), (3.9, 0.8)], color)
  body.on_front((1.56, 0.79), (2.13, 1.16), 0.88, glass)
  body.on_front((0, 0.5), (1.4, 0.75), 0.2, ink)
  body.on_side([(1.85, 0.8), (2.3, 1.12), (2.95, 1.12), (3.5, 0.83)], glass)
  body.wheels([0.9, 3.5], 0.34)
}

fn paint_van(body: Body, color: Color) {
  body.block([(0.9, 0.35), (0.9, 1.25), (1.6, 2.3), (6, 2.3), (6, 0.35)], color)
  body.block([(0, 0.35), (0, 1), (0.9, 1.25), (0.9, 0.35)], color)
  body.on_front((0.97, 1.35), (1.5, 2.15), 0.86, glass)
  body.on_side([(1.25, 1.35), (1.75, 2.1), (2.6, 2.1), (2.6, 1.35)], glass)
  body.on_side(box(3.1, 5.6, 1.3, 1.9), cream)
  body.on_front((0, 0.5), (0, 0.85), 0.42, ink)
  body.wheels([1.1, 4.8], 0.42)
}

fn paint_truck(body: Body, color: Color) {
  body.block(box(1, 8.4, 0.45, 0.85), 0x3d4450)
  body.block(box(2.4, 8.5, 0.85, 3.1), color)
  body.on_side(ring((5.5, 2), 0.75), cream)
  body.on_side(ring((5.5, 2), 0.45), 0x69ad4c)
  body.block([(0, 0.4), (0, 1.4), (0.3, 2.4), (2.1, 2.4), (2.1, 0.4)], color)
  body.on_front((0.03, 1.5), (0.26, 2.25), 0.86, glass)
  body.on_side([(0.35, 1.5), (0.55, 2.2), (1.6, 2.2), (1.6, 1.5)], glass)
  body.on_front((0, 0.55), (0, 1.2), 0.42, ink)
  body.wheels([1.1, 5.9, 7.4], 0.48)
}

fn paint_bus(body: Body, color: Color) {
  body.block([(0, 0.35), (0, 2.75), (0.4, 3), (10, 3), (10, 0.35)], color)
  body.on_side(box(0, 10, 1.1, 1.3), cream)
  for window in 0..6 {
    front = 0.5 + 1.56 * F64(window)
    body.on_side(box(front, front + 1.25, 1.55, 2.5), glass)
  }

  body.on_front((0, 1.25), (0, 2.3), 0.88, glass)
  body.on_front((0, 2.42), (0, 2.66), 0.55, cream)
  body.wheels([1.8, 8], 0.48)
}
