import test_tabs { BrowserTab, css, wait }
import ../scene/camera { project }
import ../steps/pixels { canvas_scale }
import ../steps/playing { call_at, finish, move_marker, open_game, text_of, watch }

with test_tabs

// At 5 s, the mini is 38.2 m away and the van is 14.5 m away.
fn call_with_two_hidden() -> BrowserTab {
  tab = open_game()
  call_at(tab, 5s)
  tab
}

fn point_at_far_lane(tab: BrowserTab, distance: F64) {
  scale = canvas_scale(tab)
  tab.point_at(css("canvas"), project(distance, 4.5).0 * scale, 300)
}

test "each guess is compared with where the vehicle was at the call" {
  tab = call_with_two_hidden()
  wait(5s)
  expect text_of(tab, ".prompt h2") == "Where's the orange mini now?"
  move_marker(tab, 44_000)
  tab.double_click("It's there")
  expect text_of(tab, ".prompt h2") == "Where's the pink van now?"
  move_marker(tab, 13_000)
  tab.press("right")
  tab.press("enter")
  finish(tab)
  expect tab.texts(css(".guesses li")) == [
    "You put the orange mini 5.8 m farther away than it was.",
    "You put the pink van 2.5 m nearer than it was.",
  ]
}

test "a marker that hasn't been moved isn't taken as a guess" {
  tab = call_with_two_hidden()
  tab.press("space")
  tab.press("enter")
  expect tab.is_disabled("It's there") and tab.is_visible("Where's the orange mini now?")
  tab.press_in("No idea", "enter")
  expect tab.is_focused("Your guess") and tab.is_visible("Where's the pink van now?")
  tab.press("escape")
  wait(8s)
  expect tab.is_visible("Try again") and tab.count(css(".guesses li")) == 0
}

test "the marker follows a drag by its middle, and stays behind the hedge" {
  tab = call_with_two_hidden()
  point_at_far_lane(tab, 0)
  tab.pointer_down()
  expect tab.attribute("Your guess", "aria-valuetext") == "10 m from the ducks"
  point_at_far_lane(tab, 31.8)
  tab.pointer_up()
  point_at_far_lane(tab, 15)
  expect tab.attribute("Your guess", "aria-valuetext") == "30 m from the ducks"
  tab.press("space")
  expect tab.is_visible("Where's the pink van now?")
}

test "the press that makes the call doesn't go on to drag the marker" {
  tab = open_game()
  watch(tab, 5s)
  point_at_far_lane(tab, 30)
  tab.pointer_down()
  point_at_far_lane(tab, 20)
  tab.pointer_up()
  expect tab.is_disabled("It's there") and tab.is_focused("Your guess")
}

// Go! calls as the finger lands, so by the time that it lifts, the question lies under it.
test "the tap that makes the call doesn't go on to answer the question" {
  set_time_limit(120s)
  (width, height) = each((320, 480), (390, 700), (480, 280), (699, 800))
  (across, down) = each((0.97, 0.5), (0.5, 0.05))
  tab = open_game()
  tab.resize(width, height)
  watch(tab, 5s)
  button = tab.bounding_box("Go!")
  tab.finger_down("Go!", across * button.width, down * button.height)
  wait(250ms)
  tab.finger_up()
  wait(250ms)
  expect text_of(tab, ".prompt h2") == "Where's the orange mini now?"
  expect tab.is_disabled("It's there")
}
