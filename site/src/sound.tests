import test_tabs
import ./steps/playing { is_pressed, open_game }

test "sound stays off once it's been turned off" with test_tabs {
  tab = open_game()
  expect is_pressed(tab, "Sound")
  tab.click("Sound")
  tab.reload()
  expect not is_pressed(tab, "Sound")
}
