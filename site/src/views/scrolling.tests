// Wherever the page has been scrolled to, what the player needs next has to be in sight.
import test_tabs { BrowserTab, css, wait }
import ../playing { cross_at, finish, open_game, text_of, watch }
import ../rules/level { Level }
import ../testing { place }
import ./screens { Screen, landmarks, layout_fault }

with test_tabs

fn open_on(screen: Screen) -> BrowserTab {
  tab = open_game()
  tab.resize(screen.width, screen.height)
  tab
}

fn shows_verdict(tab: BrowserTab, screen: Screen) -> Bool {
  [".report h2", ".report [role=status]"].all(part => screen.shows(tab.bounding_box(css(part))))
}

fn welcome_fault(tab: BrowserTab, screen: Screen, level: Level) -> Text? {
  top_and_bottom = [(1.0, 1.0), (1.0, 659.0)]
  layout_fault(tab, screen, landmarks(level, 0) + top_and_bottom, buttons: [
    "Slow", "Sound", "Start",
  ])
}

test "on a phone, a report opens at its headline, and Space or Enter presses its main button" {
  set_time_limit(120s)
  (width, height, key) = each((375, 553, "space"), (667, 375, "enter"), (320, 480, "space"))
  screen = Screen { width, height }
  tab = open_on(screen)
  watch(tab, 5s)
  tab.press("space")
  for guess in [30_000, 20_000] { place(tab, guess) }
  finish(tab)
  expect text_of(tab, ".report h2, .report [role=status]")
    .starts_with("Screech! Quack! | The pink van had to brake.")
  expect shows_verdict(tab, screen)
  tab.press(key)
  expect tab.is_visible("Watch the road…")
}

test "on a short screen, Next road shows Slow, Sound, the picture and Start" {
  set_time_limit(120s)
  (width, height) = each((844, 340), (480, 280))
  screen = Screen { width, height }
  tab = open_on(screen)
  cross_at(tab, 3500ms)
  tab.click("Next road")
  expect text_of(tab, ".prompt h2") == "Mill Road 2 lanes"
  expect welcome_fault(tab, screen, :morning) is none
}

test "so does choosing Night on a narrow one" {
  screen = Screen { width: 360, height: 540 }
  tab = open_on(screen)
  tab.click("Night, 0 stars")
  expect welcome_fault(tab, screen, :night) is none
}
