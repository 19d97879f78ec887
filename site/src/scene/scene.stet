// Puts the picture together, from the back to the front.
import browser
import ../rules/guess { Query }
import ../rules/level { Level }
import ../rules/play { Play }
import ../rules/road { lane_width }
import ./brush { Brush, Color, mix, white }
import ./bubble { paint_bubble }
import ./camera { scene_height, scene_width }
import ./ducks { paint_duck }
import ./family { everyone, pose_of }
import ./markers { paint_guess, paint_question }
import ./remarks { remarks_in }
import ./hedge { paint_hedge }
import ./landscape { paint_landscape }
import ./roadway { Sighting, paint_sighting }
import ./sky { sky_of }

// The parts that never move have thousands of shapes, so they're painted once and kept.
pub data Scenery {
  level: Level,
  pixels: Int,
  landscape: HTMLCanvasElement,
  hedge: HTMLCanvasElement,
}

// `pixels` is the width of the canvas that it's for.
pub fn Scenery.new(level: Level, pixels: Int) -> Scenery {
  (landscape, hedge) = (document.create_element("canvas"), document.create_element("canvas"))
  var scenery = Scenery { level, pixels, landscape, hedge }
  scenery.repaint(level, pixels)
  scenery
}

pub fn Scenery.repaint(edit self, level: Level, pixels: Int) {
  @level = level
  @pixels = pixels
  for layer in [@landscape, @hedge] { set_width(layer, pixels) }
  paint_landscape(brush_for(@landscape, sky_of(level).light), level)
  paint_hedge(brush_for(@hedge, sky_of(level).light), level)
}

// A browser that resets its graphics loses each canvas for a while, and then restores it blank.
fn is_lost(layer: HTMLCanvasElement) -> Bool {
  // This fails in a browser that has no way to ask.
  pen_of(layer).is_context_lost() catch _ { false }
}

fn pen_of(canvas: HTMLCanvasElement) -> CanvasRenderingContext2D {
  canvas.get_context("2d") else panic("this browser has no 2D canvas")
}

// This wipes the canvas, even if its width stays the same.
fn set_width(canvas: HTMLCanvasElement, pixels: Int) {
  canvas.width = pixels
  canvas.height = pixels / 2
}

fn brush_for(canvas: HTMLCanvasElement, light: Color) -> Brush {
  pen = pen_of(canvas)
  scale = F64(canvas.width) / scene_width
  pen.reset_transform()
  pen.scale(scale, scale)
  Brush { pen, light }
}

// `clock` keeps the ducks fidgeting while the round's own time stands still.
pub fn paint_scene(
  canvas: HTMLCanvasElement,
  scenery: Scenery,
  play: Play,
  traffic: [Sighting],
  query: Query?,
  marker: Int?,
  clock: Int,
) {
  // The traffic is never painted without the scenery that hides it.
  if is_lost(scenery.landscape) or is_lost(scenery.hedge) { return }
  if canvas.width != scenery.pixels { set_width(canvas, scenery.pixels) }

  // Whatever moves catches more light than the scenery, so that its color can be told at night.
  brush = brush_for(canvas, mix(sky_of(play.level).light, white, 0.65))
  paint_layer(brush, scenery.landscape, 1)
  paint_ducks(brush, play, clock, lane => lane > play.round.far_lane)
  for lane in reverse 0..=play.round.far_lane {
    for seen in traffic {
      if seen.vehicle.lane == lane { paint_sighting(brush, seen, sky_of(play.level).lamps) }
    }

    paint_ducks(brush, play, clock, other => other == lane)
  }

  paint_layer(brush, scenery.hedge, if play.is_hedge_solid() { 1.0 } else { 0.22 })
  paint_ducks(brush, play, clock, lane => lane < 0)
  if query is some(asked) {
    paint_question(brush.glowing(), play.level.hedge(), asked, marker)
  }

  if play.phase != :guessing {
    for guess in play.guesses { paint_guess(brush.glowing(), guess, play.now) }
  }

  for remark in remarks_in(play, traffic) { paint_bubble(brush.glowing(), remark) }
}

fn paint_layer(brush: Brush, layer: HTMLCanvasElement, opacity: F64) {
  brush.pen.global_alpha = opacity
  brush.pen.draw_image(layer, 0, 0, scene_width, scene_height)
  brush.pen.global_alpha = 1
}

// The grass on either side counts as more lanes here.
fn paint_ducks(brush: Brush, play: Play, clock: Int, is_wanted: fn(Int) -> Bool) {
  for duck in everyone {
    if is_wanted(play.across(duck).floor_div(lane_width)) {
      paint_duck(brush, duck, pose_of(play, duck), clock)
    }
  }
}
