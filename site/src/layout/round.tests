// During a round and its questions, all that the player needs is in sight without scrolling.
import test_tabs { css, wait }
import ../rules/guess { vehicles_to_place }
import ../rules/level { Level }
import ../rules/traffic { make_round }
import ../scene/camera { Point, project, road_width, scene_height, scene_width }
import ../scene/landscape { pond_center }
import ../steps/pixels { color_at }
import ../steps/playing { call_at, finish, open_game, open_road, skip_questions, watch }
import ../steps/screens {
  Screen, answer_buttons, faults_on, landmarks, layout_fault, out_of_sight, question_landmarks,
  round_buttons, screens_for,
}

with test_tabs

test "on every road and screen, the approach, the brood, the whole path and Go! show together" {
  set_time_limit(240s)
  level = each(Level.all)
  tab = open_road(level)
  watch(tab, 3s)
  expect faults_on(tab, screens_for(level), landmarks(level, 7500), round_buttons) == []
}

test "on a phone, the road and the controls show together, and nothing spills sideways" {
  tab = open_game()
  (width, height) = each((390, 700), (844, 390))
  tab.resize(width, height)
  watch(tab, 3s)
  (picture, button) = (tab.bounding_box(css("canvas")), tab.bounding_box("Go!"))
  expect picture.y >= 0.0 and button.y + button.height / 2.0 <= F64(height)
  tab.tap("Go!")
  expect tab.is_visible("Where's the pink van now?")
  finish(tab)
  expect tab.is_visible("Not a feather ruffled") and not tab.overflows_horizontally(css("html"))
}

test "an upright phone shows the purple mini on the path in the far lane, and the curb beyond it" {
  screen = Screen { width: 390, height: 800 }
  tab = open_road(:night)
  tab.resize(screen.width, screen.height)
  watch(tab, 10_750ms)

  // Its nose is 1.4 m past the middle of the path.
  (roof, nose, curb) = (project(0.9, 10.5, up: 1.55), project(-1.4, 11.3), project(-1.2, 12.5))
  color = color_at(tab, roof)
  expect color.b > 180 and color.b > color.r > color.g + 20
  expect out_of_sight(tab, screen, [roof, nose, curb]) == []
}

// Pressing a button can scroll the page, and a report is long enough to be scrolled a long way.
test "the road and Go! show from the start of a round, and again in the round after a report" {
  set_time_limit(120s)
  (width, height) = each((320, 480), (390, 700), (568, 280), (915, 330), (1200, 730))
  screen = Screen { width, height }
  tab = open_road(:night)
  tab.resize(width, height)
  expect out_of_sight(tab, screen, landmarks(:night, 0)) == []
  for button in ["Start", "Try again"] {
    tab.click(button)
    expect layout_fault(tab, screen, landmarks(:night, 0)) is none
    wait(7500ms)
    expect layout_fault(tab, screen, landmarks(:night, 7500)) is none
    tab.press("space")
    finish(tab)
    tab.focus("Start afresh")
  }
}

test "an upright phone crops all that it can, and then follows the ducks to the pond" {
  set_time_limit(120s)
  level = each(Level.dawn, Level.noon, Level.night)
  screen = Screen { width: 390, height: 700 }
  tab = open_road(level)
  tab.resize(screen.width, screen.height)
  watch(tab, 3s)
  beyond_path = project(-2.0, road_width(level.far_lane) + 0.5)
  expect out_of_sight(tab, screen, [beyond_path]) == [beyond_path]
  tab.press("space")
  skip_questions(tab)
  wait(2s)
  (x, y) = pond_center(level.far_lane)
  expect out_of_sight(tab, screen, [(x - 122.0, y), (x + 122.0, y)]) == []
}

test "beside the eye test's button, Night still shows its whole path and Go! on 320 by 480" {
  tab = open_road(:night)
  watch(tab, 3s)
  screen = Screen { width: 320, height: 480 }
  expect faults_on(tab, [screen], landmarks(:night, 7500), ["Go!", "Eye test"]) == []
}

const question_parts = [css(".prompt h2")] + answer_buttons

// No question is longer than one about a sports car.
fn call_that_asks_about_a_sports_car(level: Level) -> Size {
  traffic = make_round(level, 1).traffic
  for time in 0..30_000 by 250 {
    if vehicles_to_place(traffic, level.hedge(), time).first()?.kind == :sports_car { return time }
  }

  panic("every road has one")
}

test "on every road and screen, a question shows with its picture, its slider and its buttons" {
  set_time_limit(240s)
  level = each(Level.all)
  call = call_that_asks_about_a_sports_car(level)
  tab = open_road(level)
  call_at(tab, Duration.from_ms(call))
  expect tab.has_text(css(".prompt h2"), "sports car")
  points = question_landmarks(level, 4500 + call)
  expect faults_on(tab, screens_for(level), points, question_parts) == []
}

test "on the smallest screens, Night shows all that's needed without scrolling, in each try" {
  set_time_limit(120s)
  (width, height) = each((320, 480), (480, 280))
  screen = Screen { width, height }
  tab = open_game()
  tab.resize(width, height)
  tab.click("Night, 0 stars")
  expect layout_fault(tab, screen, landmarks(:night, 0), buttons: ["Start", "Slow", "Sound"])
    is none
  for button in ["Start", "Try again"] {
    tab.click(button)
    wait(14s)
    expect layout_fault(tab, screen, landmarks(:night, 14_000)) is none
    tab.press("space")
    expect tab.is_visible("Where's the orange sports car now?")
    corners: List<Point> = [(1, 1), (scene_width - 1.0, scene_height - 1.0)]
    expect layout_fault(tab, screen, corners, buttons: question_parts) is none
    expect tab.bounding_box(css("main")).y == 0.0
    finish(tab)
    tab.focus("Start afresh")
  }
}
