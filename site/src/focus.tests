import test_tabs { css, wait }
import ./playing { open_game, text_of }

with test_tabs

test "Space, the arrow keys and Enter work after a click on the chosen road, Sound or some words" {
  tab = open_game()
  for button in ["Dawn, 0 stars", "Sound"] { tab.click(button) }
  tab.press("space")
  expect tab.is_visible("Watch the road…") and tab.attribute("Sound", "aria-pressed") == "false"
  wait(9500ms)
  tab.press("space")
  tab.click("Sound")
  tab.click(css(".prompt h2", text: "Where's the orange mini now?"))
  expect tab.attribute("Your guess", "aria-valuetext") == "45 m from the ducks"
  for _ in 0..2 { tab.press("right") }
  expect tab.attribute("Your guess", "aria-valuetext") == "43 m from the ducks"
  tab.press("enter")
  expect text_of(tab, ".prompt h2") == "Where's the pink van now?"
  expect tab.attribute("Sound", "aria-pressed") == "true"
}
