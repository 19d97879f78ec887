// Puts the picture together, from the back to the front.
import browser
import ../rules/level { Level }
import ./brush { Brush }
import ./camera { scene_height, scene_width }
import ./hedge { paint_hedge }
import ./landscape { paint_landscape }
import ./roadway { paint_traffic, parade }
import ./sky { sky_of }

// The parts that never move have thousands of shapes, so they're painted once and kept.
pub data Scenery {
  level: Level,
  pixels: Int,
  landscape: HTMLCanvasElement,
  hedge: HTMLCanvasElement,
}

// `pixels` is the width of the canvas that it's for.
pub fn Scenery.new(level: Level, pixels: Int) -> Scenery {
  (landscape, hedge) = (new_layer(pixels), new_layer(pixels))
  paint_landscape(brush_for(landscape, level), level)
  paint_hedge(brush_for(hedge, level), level)
  Scenery { level, pixels, landscape, hedge }
}

fn new_layer(pixels: Int) -> HTMLCanvasElement {
  canvas = document.create_element("canvas")
  set_width(canvas, pixels)
  canvas
}

fn set_width(canvas: HTMLCanvasElement, pixels: Int) {
  canvas.width = pixels
  canvas.height = pixels / 2
}

fn brush_for(canvas: HTMLCanvasElement, level: Level) -> Brush {
  pen = canvas.get_context("2d") else panic("this browser has no 2D canvas")
  scale = F64(canvas.width) / scene_width
  pen.reset_transform()
  pen.scale(scale, scale)
  Brush { pen, light: sky_of(level).light }
}

pub fn paint_scene(canvas: HTMLCanvasElement, scenery: Scenery) {
  if canvas.width != scenery.pixels { set_width(canvas, scenery.pixels) }
  brush = brush_for(canvas, scenery.level)
  brush.pen.draw_image(scenery.landscape, 0, 0, scene_width, scene_height)
  paint_traffic(brush, parade(0), sky_of(scenery.level).lamps)
  brush.pen.draw_image(scenery.hedge, 0, 0, scene_width, scene_height)
}
