// Reads the canvas back, and finds the picture's points on it.
import test_tabs { BoundingBox, BrowserTab, TestColor, css }
import ../scene/camera { Point, project, scene_width }

// How many of the screen's pixels there are to one of the picture's units.
pub fn scale_of(canvas: BoundingBox) -> F64 { canvas.width / scene_width }

pub fn canvas_scale(tab: BrowserTab) -> F64 { scale_of(tab.bounding_box(css("canvas"))) }

pub fn color_at(tab: BrowserTab, point: Point) -> TestColor {
  scale = canvas_scale(tab)
  tab.color_at(css("canvas"), point.0 * scale, point.1 * scale)
}

// Looks for the roof of a pink van in the near lane, if its nose were this many meters up the road.
pub fn shows_van(tab: BrowserTab, nose: F64) -> Bool {
  color = color_at(tab, project(nose + 3.8, 1.5, up: 2.3))
  color.r > 180 and color.r > color.g + 25
}
