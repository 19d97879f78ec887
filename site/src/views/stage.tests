import test_tabs { BoundingBox, BrowserTab, css, wait }
import ../playing { color_at, open_game, open_road, skip_questions, watch }
import ../scene/camera { Point, project }

with test_tabs

// Looks for the roof of the pink van, if its nose were this many meters up the road.
fn shows_van(tab: BrowserTab, distance: F64) -> Bool {
  color = color_at(tab, project(distance + 3.8, 1.5, up: 2.3))
  color.r > 180 and color.r > color.g + 25
}

test "the van is seen, then hidden, and comes out when it's due" {
  tab = open_game()
  watch(tab, 0s)
  expect shows_van(tab, 54.5) and not shows_van(tab, 42.0)
  wait(4s)
  expect not shows_van(tab, 22.5)
  wait(3s)
  expect shows_van(tab, -1.5)
}

test "after a late call, the van stands at the line while a duckling passes" {
  tab = open_game()
  watch(tab, 6s)
  tab.press("space")
  skip_questions(tab)
  wait(1750ms)
  (x, y) = project(0.45, 1.45)
  puddle = color_at(tab, (x + 4.0, y - 10.0))
  expect puddle.r > 220 and puddle.g > 190 and puddle.b < 180
  expect shows_van(tab, 2.0)
}

test "the hedge is tall enough to hide a truck in the far lane" {
  tab = open_game()
  for distance in 15..=45 by 5 {
    color = color_at(tab, project(F64(distance), 5.6, up: 3.1))
    expect color.r < 140 and color.g > color.r + 20
  }
}

data Screen { width: Int, height: Int }

fn Screen.box(self) -> BoundingBox {
  BoundingBox { x: 0, y: 0, width: F64(@width), height: F64(@height) }
}

fn holds(box: BoundingBox, point: Point) -> Bool {
  box.x <= point.0 <= box.x + box.width and box.y <= point.1 <= box.y + box.height
}

// The points of the picture that the frame crops, the screen leaves out or the card covers.
// `color_at` can't tell, since it reads the canvas itself.
fn out_of_sight(tab: BrowserTab, screen: Screen, points: [Point]) -> List<Point> {
  [frame, canvas, card] = tab.bounding_boxes(css(".frame, canvas, .note.prompt"))
    else panic("the stage has a frame, a canvas and a card")
  scale = canvas.width / scene_width
  points.filter(((x, y)) => {
    spot = (canvas.x + x * scale, canvas.y + y * scale)
    not holds(frame, spot) or not holds(screen.box(), spot) or holds(card, spot)
  })
}

test "an upright phone shows the purple mini on the path in the far lane, and the curb beyond it" {
  screen = Screen { width: 390, height: 800 }
  tab = open_road(:night)
  tab.resize(screen.width, screen.height)
  watch(tab, 10_750ms)

  // Its nose is 1.4 m past the middle of the path.
  (roof, nose, curb) = (project(0.9, 10.5, up: 1.55), project(-1.4, 11.3), project(-1.2, 12.5))
  color = color_at(tab, roof)
  expect color.b > 180 and color.b > color.r > color.g + 20
  expect out_of_sight(tab, screen, [roof, nose, curb]) == []
}
