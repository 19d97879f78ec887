import test_tabs { BrowserTab, wait }
import ../playing { color_at, open_game, skip_questions, watch }
import ../scene/camera { project }

with test_tabs

// Looks for the roof of the pink van, if its nose were this many meters up the road.
fn shows_van(tab: BrowserTab, distance: F64) -> Bool {
  color = color_at(tab, project(distance + 3.8, 1.5, up: 2.3))
  color.r > 180 and color.r > color.g + 25
}

test "the van is seen, then hidden, and comes out when it's due" {
  tab = open_game()
  watch(tab, 0s)
  expect shows_van(tab, 54.5) and not shows_van(tab, 42.0)
  wait(4s)
  expect not shows_van(tab, 22.5)
  wait(3s)
  expect shows_van(tab, -1.5)
}

test "after a late call, the van stands at the line while a duckling passes" {
  tab = open_game()
  watch(tab, 6s)
  tab.press("space")
  skip_questions(tab)
  wait(1750ms)
  (x, y) = project(0.45, 1.45)
  puddle = color_at(tab, (x + 4.0, y - 10.0))
  expect puddle.r > 220 and puddle.g > 190 and puddle.b < 180
  expect shows_van(tab, 2.0)
}

test "the hedge is tall enough to hide a truck in the far lane" {
  tab = open_game()
  for distance in 15..=45 by 5 {
    color = color_at(tab, project(F64(distance), 5.6, up: 3.1))
    expect color.r < 140 and color.g > color.r + 20
  }
}
