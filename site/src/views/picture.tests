// These read the canvas back, to see that it follows the round.
import test_tabs { wait }
import ../scene/camera { project }
import ../steps/pixels { color_at, shows_van }
import ../steps/playing { call_at, open_game, skip_questions, watch }

with test_tabs

test "the van is seen, then hidden, and comes out when it's due" {
  tab = open_game()
  watch(tab, 0s)
  expect shows_van(tab, 54.5) and not shows_van(tab, 42.0)
  wait(4s)
  expect not shows_van(tab, 22.5)
  wait(3s)
  expect shows_van(tab, -1.5)
}

test "after a late call, the van stands at the line while a duckling passes" {
  tab = open_game()
  call_at(tab, 6s)
  skip_questions(tab)
  wait(1750ms)
  (x, y) = project(0.45, 1.45)
  puddle = color_at(tab, (x + 4.0, y - 10.0))
  expect puddle.r > 220 and puddle.g > 190 and puddle.b < 180
  expect shows_van(tab, 2.0)
}
