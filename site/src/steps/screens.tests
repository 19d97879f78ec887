// Measures what's in sight, for the tests of the page's layout.
import test_tabs { BoundingBox, BrowserTab, css }
import ../rules/level { Level }
import ../rules/play { Play }
import ../rules/traffic { make_round }
import ../scene/camera { Point, height_at, project, road_width, to_meters }
import ../scene/family { everyone, pose_of }
import ./pixels { scale_of }
import ./playing { open_game }

pub data Screen { width: Int, height: Int }

fn Screen.box(self) -> BoundingBox {
  BoundingBox { x: 0, y: 0, width: F64(@width), height: F64(@height) }
}

fn holds(box: BoundingBox, point: Point) -> Bool {
  box.x <= point.0 <= box.x + box.width and box.y <= point.1 <= box.y + box.height
}

pub fn Screen.shows(self, box: BoundingBox) -> Bool {
  holds(@box(), (box.x, box.y)) and holds(@box(), (box.x + box.width, box.y + box.height))
}

// The points of the picture that the frame crops, the screen leaves out or the card covers.
// `color_at` can't tell, since it reads the canvas itself.
pub fn out_of_sight(tab: BrowserTab, screen: Screen, points: [Point]) -> List<Point> {
  [frame, canvas, card] = tab.bounding_boxes(css(".frame, canvas, .stage > .note"))
    else panic("the stage has a frame, a canvas and a card")
  scale = scale_of(canvas)
  points.filter(((x, y)) => {
    spot = (canvas.x + x * scale, canvas.y + y * scale)
    not holds(frame, spot) or not holds(screen.box(), spot) or holds(card, spot)
  })
}

// All that a player needs to see, this long after Start: each side of each lane, from the picture's
// left edge to the far side of the path, both curbs there, and the whole of every duck.
pub fn landmarks(level: Level, time: Size) -> List<Point> {
  var points = List<Point>()
  for line in 0..=level.far_lane + 1 {
    across = 3.0 * F64(line)
    points.push((0, height_at(0, across)))
    for distance in 0..80 by 5 { points.push(project(F64(distance), across)) }
    for side in [-1.2, 1.2] { points.push(project(side, across)) }
  }

  for curb in [-0.5, road_width(level.far_lane) + 0.5] {
    for side in [-1.2, 1.2] { points.push(project(side, curb)) }
  }

  var play = Play(level, make_round(level, 1))
  play.start()
  play.advance(time)
  for duck in everyone {
    (x, y) = pose_of(play, duck).place
    points.extend([(x - 31.0, y + 5.0), (x + 31.0, y - 58.0)])
  }

  points
}

// The approach, the waiting brood, and the hedge from its top to its foot.
pub fn question_landmarks(level: Level, time: Size) -> List<Point> {
  var points = landmarks(level, time)
  for distance in [6.5, 15.0, 20.0, 25.0, 30.0, 40.0, to_meters(level.hedge_reach)] {
    x = project(distance, 1.5).0
    top = height_at(x, road_width(level.far_lane), up: 3.1)
    points.extend([(x, top), (x, height_at(x, -1.8))])
  }

  points
}

pub const round_buttons: List<Str> = ["Go!", "Slow", "Sound"]
pub const answer_buttons: List<Str> = ["Your guess", "It's there", "No idea"]

// What's wrong with the way that the page is laid out, if anything.
pub fn layout_fault(
  tab: BrowserTab,
  screen: Screen,
  points: [Point],
  buttons: [Str] = round_buttons,
) -> Text? {
  if out_of_sight(tab, screen, points).first() is some((x, y)) {
    return "({x.round()}, {y.round()}) is out of sight"
  }

  for button in buttons {
    if not screen.shows(tab.bounding_box(button)) { return "{button} is off the screen" }
  }

  if tab.overflows_horizontally(css("html")) { return "it scrolls sideways" }
  none
}

// These run from the smallest phones up, and lie on both sides of each change of layout.
const widths = [320, 360, 390, 480, 568, 699, 700, 799, 800, 915, 1199, 1200, 2560]
const heights = [280, 330, 390, 480, 553, 620, 700, 729, 730, 800, 1440]

// Each road gets a typical phone, and a third of the other screens.
pub fn screens_for(level: Level) -> List<Screen> {
  all = widths
    .flat_map(width => heights.map(height => Screen { width, height }))
    .filter(screen => max(screen.width, screen.height) >= 480)
  var chosen: List<Screen> = [Screen { width: 390, height: 700 }]
  for index in Int(level) % 3..all.size by 3 { chosen.push(all[index]) }
  chosen
}

pub fn faults_on(
  tab: BrowserTab,
  screens: [Screen],
  points: [Point],
  buttons: [Str],
) -> List<Text> {
  var faults = List<Text>()
  for screen in screens {
    tab.resize(screen.width, screen.height)
    fault = layout_fault(tab, screen, points, buttons: buttons) else continue
    faults.push("{screen.width} by {screen.height}: {fault}")
  }

  faults
}

// A phone has a touch screen.
pub fn open_on_phone(screen: Screen) -> BrowserTab {
  tab = open_game(has_touch: true)
  tab.resize(screen.width, screen.height)
  tab
}

pub fn shows_headline(tab: BrowserTab, screen: Screen) -> Bool {
  [".report h2", ".report [role=status]"].all(part => screen.shows(tab.bounding_box(css(part))))
}
