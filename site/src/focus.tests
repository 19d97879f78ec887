import test_tabs { BoundingBox, BrowserTab, css, wait }
import ./steps/playing { cross_at, is_pressed, open_game, text_of, watch }
import ./steps/taking_eye_test { looks, remember_looks, wait_for_question }

with test_tabs

test "Space, the arrow keys and Enter work after a click on the chosen road, Sound or some words" {
  tab = open_game()
  for button in ["Dawn, 0 stars", "Sound"] { tab.click(button) }
  tab.press("space")
  expect tab.is_visible("Watch the road…") and not is_pressed(tab, "Sound")
  wait(9500ms)
  tab.press("space")
  tab.click("Sound")
  tab.click(css(".prompt h2", text: "Where's the orange mini now?"))
  expect tab.attribute("Your guess", "aria-valuetext") == "45 m from the ducks"
  for _ in 0..2 { tab.press("right") }
  expect tab.attribute("Your guess", "aria-valuetext") == "43 m from the ducks"
  tab.press("enter")
  expect text_of(tab, ".prompt h2") == "Where's the pink van now?"
  expect is_pressed(tab, "Sound")
}

// Each part of the game where keys do something, and the control that hears them there.
table Part     | control: Str {
  welcome      | "Start"
  lookout      | "Go!"
  question     | "Your guess"
  report       | "Next road"
  confirming   | "Forget them"
  eye_card     | "Start"
  eye_question | "Your guess"
  eye_result   | "Test again"
}

fn reach(tab: BrowserTab, part: Part) {
  match part {
    :welcome => {}
    :lookout | :question => watch(tab, 5s)
    :report | :confirming => cross_at(tab, 3s)
    :eye_card | :eye_question | :eye_result => tab.click("Eye test")
  }

  match part {
    :question => tab.press("space")
    :confirming => tab.click("Start afresh")
    :eye_question => {
      tab.click("Start")
      wait_for_question(looks[0])
    }
    :eye_result => remember_looks(tab, 24, _ => 20_000)
    else => {}
  }

  if part is :confirming | :eye_result { tab.focus(part.control) }
}

// A grid over the screen, margins and all, and each disabled button, but no spot on a control.
fn idle_spots(tab: BrowserTab, area: BoundingBox) -> List<BoundingBox> {
  var spots = List<BoundingBox>()
  if tab.count(css(":disabled")) > 0 { spots = tab.bounding_boxes(css(":disabled")) }
  for across in 0..7 {
    for down in 0..7 {
      x = area.x + (area.width - 8.0) * F64(across) / 6.0
      y = area.y + (area.height - 8.0) * F64(down) / 6.0
      spots.push(BoundingBox { x, y, width: 8, height: 8 })
    }
  }

  spots.filter(spot => is_clear(tab, spot))
}

fn is_clear(tab: BrowserTab, spot: BoundingBox) -> Bool {
  controls = tab.bounding_boxes(css("button:enabled, input, summary, canvas"))
  not controls.any(control => control.overlaps(spot))
}

test "no click or tap beside the controls, or on Sound or the chosen road, takes the keys away" {
  set_time_limit(240s)
  part = each(Part.all)
  tab = open_game()
  tab.resize(1000, 440)
  reach(tab, part)
  surface = css(if part == :confirming { "dialog" } else { "html" })
  area = tab.bounding_box(surface)
  screen = BoundingBox { x: 0, y: 0, width: 1000, height: 440 }
  spots = idle_spots(tab, if part == :confirming { area } else { screen })
  expect spots.size >= 10 and tab.is_focused(part.control)
  for index, spot in spots {
    (x, y) = (spot.x + 4.0 - area.x, spot.y + 4.0 - area.y)
    tab.point_at(surface, x, y)
    tab.pointer_down()
    tab.pointer_up()

    // The browser takes a tap near a control for a tap on it.
    fingertip = BoundingBox { x: spot.x - 24.0, y: spot.y - 24.0, width: 56, height: 56 }
    if index % 2 == 0 and is_clear(tab, fingertip) {
      tab.finger_down(surface, x, y)
      tab.finger_up()
    }

    expect (spot, tab.is_focused(part.control)) == (spot, true)
  }

  if part == :confirming { return }
  for button in ["Sound", "Slow"] { tab.click(button) }
  tab.right_click(css("h1"))
  expect tab.is_focused(part.control)

  // This leaves a round or a look, as any road's button does, and the keys go to the next card.
  tab.click(css("nav [aria-pressed=true]"))
  expect tab.is_focused(css("footer .primary"))
}

test "Enter presses the button that's been tabbed to, even after a click on some words" {
  tab = open_game()
  tab.press("shift+tab")
  tab.click(css(".prompt p"))
  tab.press("enter")
  expect not is_pressed(tab, "Sound") and tab.is_visible("Start")
}

test "the keys still work after the call is made with the mouse" {
  tab = open_game()
  watch(tab, 3s)
  tab.click("Go!")
  tab.press("right")
  tab.press("space")
  expect tab.is_visible("Come along, everyone")
}
