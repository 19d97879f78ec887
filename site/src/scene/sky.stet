// The sky, and the light that it gives.
import random { Rng }
import ../rules/level { Level }
import ./brush { Brush, Color, mix, white }
import ./camera { Point, scene_width }

pub data Sky { top: Color, horizon: Color, light: Color, sun: Point, lamps: F64 = 0.0 }

pub table sky_of(level: Level) -> Sky {
  :dawn    => Sky { top: 0x9db8e6, horizon: 0xffdcc0, light: 0xfff0e6, sun: (1010, 104) }
  :morning => Sky { top: 0x7cc0ee, horizon: 0xe4f5f3, light: 0xfafff8, sun: (860, 58) }
  :noon    => Sky { top: 0x55aeee, horizon: 0xcdeefa, light: white, sun: (640, 40) }
  :teatime => Sky { top: 0x7db4dc, horizon: 0xffefbf, light: 0xffefcc, sun: (440, 66) }
  :sunset  => Sky { top: 0x6f5aa6, horizon: 0xffa866, light: 0xf0b4a4, sun: (300, 108), lamps: 0.5 }
  :night   => Sky { top: 0x0e1638, horizon: 0x37487f, light: 0x6478bc, sun: (930, 58), lamps: 1.0 }
}

pub fn paint_sky(brush: Brush, level: Level, edit rng: Rng) {
  sky = sky_of(level)
  brush.wash(0, 180, sky.top, sky.horizon)
  brush.faded(0.6).glow(sky.sun, 130, mix(sky.horizon, white, 0.6))
  brush.dot(sky.sun, 26, 0xfff8dc)
  if level == :night {
    for _ in 0..140 {
      brush.faded(rng.float()).dot((rng.float() * scene_width, rng.float() * 150.0), 1.2, white)
    }

    return
  }

  for index in 0..5 {
    place = ((F64(index) + 0.7 * rng.float()) * 280.0, 40.0 + 50.0 * rng.float())
    brush.placed(
      place,
      0.6 + 0.5 * rng.float(),
      0,
      () => paint_cloud(brush, mix(sky.horizon, sky.light, 0.75)),
    )
  }
}

fn paint_cloud(brush: Brush, color: Color) {
  brush.line([(-52, 0), (54, 0)], 20, color)
  brush.dot((-24, -9), 18, color)
  brush.dot((4, -15), 24, color)
  brush.dot((32, -6), 15, color)
}
