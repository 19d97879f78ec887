import test_tabs { TestColor, css, wait }
import ../rules/guess { vehicles_to_place }
import ../rules/level { Level }
import ../rules/traffic { make_round }
import ../scene/camera {
  Point, height_at, project, road_width, scene_height, scene_width, to_meters,
}
import ../scene/landscape { pond_center }
import ../steps/pixels { color_at, scale_of, shows_van }
import ../steps/playing { call_at, finish, open_game, open_road, place, skip_questions, watch }
import ../steps/screens {
  Screen, faults_on, landmarks, layout_fault, out_of_sight, round_buttons, screens_for,
}
import ../steps/taking_eye_test { looks, remember_looks, wait_for_question }

with test_tabs

test "the van is seen, then hidden, and comes out when it's due" {
  tab = open_game()
  watch(tab, 0s)
  expect shows_van(tab, 54.5) and not shows_van(tab, 42.0)
  wait(4s)
  expect not shows_van(tab, 22.5)
  wait(3s)
  expect shows_van(tab, -1.5)
}

test "with Slow on, the van is painted at half its pace, even once Slow has been pressed again" {
  tab = open_game()
  tab.click("Slow")
  tab.click("Start")
  wait(9s)
  expect shows_van(tab, 54.5) and not shows_van(tab, 42.0)
  tab.press("s")
  wait(500ms)
  expect shows_van(tab, 52.5)
  wait(13_500ms)
  expect shows_van(tab, -1.5)
}

// The colors along the far lane's approach, where a bus is, this long after Slow was or wasn't
// pressed.
fn approach_before_start(is_slow: Bool, time: Duration) -> List<TestColor> {
  tab = open_game()
  tab.store(:local, "slow", "{is_slow}")
  wait(time)
  colors = List.filled_by(12, step => color_at(tab, project(56.0 + 2.0 * F64(step), 4.5, up: 2)))
  tab.store(:local, "slow", none)
  tab.close()
  colors
}

test "the vehicles that drive by before Start are slowed too" {
  set_time_limit(120s)
  slowed = approach_before_start(true, 1s)
  expect slowed == approach_before_start(false, 500ms)
  expect slowed != approach_before_start(false, 1s)
}

test "after a late call, the van stands at the line while a duckling passes" {
  tab = open_game()
  call_at(tab, 6s)
  skip_questions(tab)
  wait(1750ms)
  (x, y) = project(0.45, 1.45)
  puddle = color_at(tab, (x + 4.0, y - 10.0))
  expect puddle.r > 220 and puddle.g > 190 and puddle.b < 180
  expect shows_van(tab, 2.0)
}

test "the hedge is tall enough to hide a truck in the far lane" {
  tab = open_game()
  for distance in 15..=45 by 5 {
    color = color_at(tab, project(F64(distance), 5.6, up: 3.1))
    expect color.r < 140 and color.g > color.r + 20
  }
}

test "an upright phone shows the purple mini on the path in the far lane, and the curb beyond it" {
  screen = Screen { width: 390, height: 800 }
  tab = open_road(:night)
  tab.resize(screen.width, screen.height)
  watch(tab, 10_750ms)

  // Its nose is 1.4 m past the middle of the path.
  (roof, nose, curb) = (project(0.9, 10.5, up: 1.55), project(-1.4, 11.3), project(-1.2, 12.5))
  color = color_at(tab, roof)
  expect color.b > 180 and color.b > color.r > color.g + 20
  expect out_of_sight(tab, screen, [roof, nose, curb]) == []
}

test "on every road and screen, the approach, the brood, the whole path and Go! show together" {
  set_time_limit(240s)
  level = each(Level.all)
  tab = open_road(level)
  watch(tab, 3s)
  expect faults_on(tab, screens_for(level), landmarks(level, 7500), round_buttons) == []
}

test "on every screen, a change of pace that's waiting shows, and moves and covers nothing" {
  set_time_limit(240s)
  level = each(Level.dawn, Level.teatime, Level.night)
  tab = open_road(level)
  tab.click("Slow")
  watch(tab, 5500ms)
  parts = css("header button, canvas, .prompt button")
  for screen in screens_for(level) {
    tab.resize(screen.width, screen.height)
    before = tab.bounding_boxes(parts)
    tab.press("s")
    expect (screen, tab.bounding_boxes(parts)) == (screen, before)
    (notice, canvas) = (tab.bounding_box(css(".waiting-change")), tab.bounding_box(css("canvas")))
    expect (screen, screen.shows(notice)) == (screen, true)

    // The road climbs to the left, so that corner is the nearest to the roof of a far truck.
    scale = scale_of(canvas)
    roof = height_at((notice.x - canvas.x) / scale, road_width(level.far_lane), up: 3.1)
    expect (screen, notice.y + notice.height < canvas.y + roof * scale) == (screen, true)
    tab.press("s")
  }
}

test "a tap on the picture makes the call, even where it says that a change is waiting" {
  tab = open_game()
  watch(tab, 3s)
  tab.press("s")
  (notice, canvas) = (tab.bounding_box(css(".waiting-change")), tab.bounding_box(css("canvas")))
  tab.point_at(css("canvas"), notice.x - canvas.x + 20.0, notice.y - canvas.y + 8.0)
  tab.pointer_down()
  expect tab.is_visible("Where's the pink van now?")
}

// Pressing a button can scroll the page, and a report is long enough to be scrolled a long way.
test "they show from the start of a round, and again in the round after a report" {
  set_time_limit(120s)
  (width, height) = each((320, 480), (390, 700), (568, 280), (915, 330), (1200, 730))
  screen = Screen { width, height }
  tab = open_road(:night)
  tab.resize(width, height)
  expect out_of_sight(tab, screen, landmarks(:night, 0)) == []
  for button in ["Start", "Try again"] {
    tab.click(button)
    expect layout_fault(tab, screen, landmarks(:night, 0)) is none
    wait(7500ms)
    expect layout_fault(tab, screen, landmarks(:night, 7500)) is none
    tab.press("space")
    finish(tab)
    tab.focus("Start afresh")
  }
}

test "an upright phone crops all that it can, and then follows the ducks to the pond" {
  set_time_limit(120s)
  level = each(Level.dawn, Level.noon, Level.night)
  screen = Screen { width: 390, height: 700 }
  tab = open_road(level)
  tab.resize(screen.width, screen.height)
  watch(tab, 3s)
  beyond_path = project(-2.0, road_width(level.far_lane) + 0.5)
  expect out_of_sight(tab, screen, [beyond_path]) == [beyond_path]
  tab.press("space")
  skip_questions(tab)
  wait(2s)
  (x, y) = pond_center(level.far_lane)
  expect out_of_sight(tab, screen, [(x - 122.0, y), (x + 122.0, y)]) == []
}

// The approach, the waiting brood, and the hedge from its top to its foot.
fn question_landmarks(level: Level, time: Size) -> List<Point> {
  var points = landmarks(level, time)
  for distance in [6.5, 15.0, 20.0, 25.0, 30.0, 40.0, to_meters(level.hedge_reach)] {
    x = project(distance, 1.5).0
    top = height_at(x, road_width(level.far_lane), up: 3.1)
    points.extend([(x, top), (x, height_at(x, -1.8))])
  }

  points
}

fn eye_test_landmarks() -> List<Point> { question_landmarks(:morning, 0) }

const answer_buttons: List<Str> = ["Your guess", "It's there", "No idea"]

const question_parts = [css(".prompt h2")] + answer_buttons

// No question is longer than one about a sports car.
fn call_that_asks_about_a_sports_car(level: Level) -> Size {
  traffic = make_round(level, 1).traffic
  for time in 0..30_000 by 250 {
    if vehicles_to_place(traffic, level.hedge(), time).first()?.kind == :sports_car { return time }
  }

  panic("every road has one")
}

test "on every road and screen, a question shows with its picture, its slider and its buttons" {
  set_time_limit(240s)
  level = each(Level.all)
  call = call_that_asks_about_a_sports_car(level)
  tab = open_road(level)
  call_at(tab, Duration.from_ms(call))
  expect tab.has_text(css(".prompt h2"), "sports car")
  points = question_landmarks(level, 4500 + call)
  expect faults_on(tab, screens_for(level), points, question_parts) == []
}

test "on every screen, the eye test's picture and controls show together" {
  set_time_limit(240s)
  screens = screens_for(each(Level.dawn, Level.morning, Level.noon))
  tab = open_game()

  // No question is longer than one about a sports car.
  index = looks.find_last_where(look => look.kind == :sports_car) else panic("every kind appears")
  remember_looks(tab, index, _ => none)
  tab.click("Eye test")
  expect faults_on(tab, screens, eye_test_landmarks(), ["Carry on"]) == []
  tab.click("Carry on")
  wait_for_question(looks[index])
  expect faults_on(tab, screens, eye_test_landmarks(), answer_buttons) == []
}

test "on a phone, they show at each question, and after a result has been scrolled through" {
  set_time_limit(240s)
  (width, height, first) = each((390, 700, 0), (320, 480, 22), (480, 280, 22))
  (screen, points) = (Screen { width, height }, eye_test_landmarks())
  tab = open_game()
  tab.resize(width, height)
  remember_looks(tab, first, _ => 20_000)
  tab.click("Eye test")
  tab.click("Carry on")
  for look in looks[first..] {
    expect layout_fault(tab, screen, points, buttons: []) is none
    wait_for_question(look)
    expect layout_fault(tab, screen, points, buttons: answer_buttons) is none
    place(tab, 20_000)
  }

  expect not tab.overflows_horizontally(css("html"))
  tab.focus("Start afresh")
  tab.click("Test again")
  expect layout_fault(tab, screen, points, buttons: []) is none
  wait_for_question(looks[0])
  expect layout_fault(tab, screen, points, buttons: answer_buttons) is none
}

test "beside the eye test's button, Night still shows its whole path and Go! on 320 by 480" {
  tab = open_road(:night)
  watch(tab, 3s)
  screen = Screen { width: 320, height: 480 }
  expect faults_on(tab, [screen], landmarks(:night, 7500), ["Go!", "Eye test"]) == []
}

test "on the smallest screens, Night shows all that's needed without scrolling, in each try" {
  set_time_limit(120s)
  (width, height) = each((320, 480), (480, 280))
  screen = Screen { width, height }
  tab = open_game()
  tab.resize(width, height)
  tab.click("Night, 0 stars")
  expect layout_fault(tab, screen, landmarks(:night, 0), buttons: ["Start", "Slow", "Sound"])
    is none
  for button in ["Start", "Try again"] {
    tab.click(button)
    wait(14s)
    expect layout_fault(tab, screen, landmarks(:night, 14_000)) is none
    tab.press("space")
    expect tab.is_visible("Where's the orange sports car now?")
    corners: List<Point> = [(1, 1), (scene_width - 1.0, scene_height - 1.0)]
    expect layout_fault(tab, screen, corners, buttons: question_parts) is none
    expect tab.bounding_box(css("main")).y == 0.0
    finish(tab)
    tab.focus("Start afresh")
  }
}
