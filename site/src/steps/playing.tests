// The steps of a round, for the page tests to share.
//
// They play seed 1 at dawn, where the brood is in the near lane from 300 to 2,060 ms after it sets
// off, and in the far one from 900 to 2,660. The first two openings run from 2,403 to 4,603, and
// from 9,667 to 11,581. These are the vehicles between them:
//
//   pink van            near lane    8 m/s   due at 6,812
//   orange mini         far lane    10 m/s   due at 8,819
//   purple sports car   near lane   12 m/s   due at 9,500
import test_tabs { BrowserTab, becomes_true, css, open_blank_tab, wait }
import ../rules/level { Level }

// A touch screen gets larger buttons and text.
pub fn open_game(has_touch: Bool = false) -> BrowserTab {
  tab = open_blank_tab()
  if has_touch { tab.add_touch_screen() }
  tab.set_frame_rate(4)
  tab.visit("/?seed=1")
  wait(1s)
  tab
}

pub fn open_road(level: Level, has_touch: Bool = false) -> BrowserTab {
  tab = open_game(has_touch: has_touch)
  tab.click(css("nav button", showing: level.hour))
  wait(1s)
  tab
}

// The times in these steps are by the road's clock, which begins once the brood has lined up, 4.5 s
// after Start. If the round is slow, `stretch` is 2, and they wait twice as long.
pub fn watch(tab: BrowserTab, time: Duration, stretch: Int = 1) {
  tab.click("Start")
  wait((4500ms + time) * stretch)
}

pub fn call_at(tab: BrowserTab, time: Duration, stretch: Int = 1) {
  watch(tab, time, stretch: stretch)
  tab.press("space")
}

// Moves the vehicle that's being asked about to so many millimeters away, without answering.
pub fn move_marker(tab: BrowserTab, distance: Int) { tab.type("Your guess", "{-distance / 1000}") }

// Answers with that distance, or skips the question.
pub fn place(tab: BrowserTab, guess: Int?) {
  distance = guess else return tab.click("No idea")
  move_marker(tab, distance)
  tab.click("It's there")
}

// Gives every question that's left the same answer.
pub fn place_all(tab: BrowserTab, guess: Int?) {
  while tab.is_visible("No idea") { place(tab, guess) }
}

pub fn skip_questions(tab: BrowserTab) { place_all(tab, none) }

pub fn finish(tab: BrowserTab, stretch: Int = 1) {
  skip_questions(tab)
  expect becomes_true(12s * stretch, () => tab.is_visible("Try again"))
}

// Plays a round from Start to its report. It skips any question that `guesses` leaves over.
pub fn cross_at(tab: BrowserTab, time: Duration, guesses: [Int?] = [], stretch: Int = 1) {
  call_at(tab, time, stretch: stretch)
  for guess in guesses { place(tab, guess) }
  finish(tab, stretch: stretch)
}

// At 5 s, the mini is 38.2 m away and the van is 14.5 m away. This puts them at 30 m and 20 m.
pub fn cross_late_and_guess(tab: BrowserTab, stretch: Int = 1) {
  cross_at(tab, 5s, guesses: [30_000, 20_000], stretch: stretch)
}

pub fn text_of(tab: BrowserTab, selector: Str) -> Text { tab.texts(css(selector)).join(" | ") }

// Whether Slow or Sound is on.
pub fn is_pressed(tab: BrowserTab, button: Str) -> Bool {
  state = tab.attribute(button, "aria-pressed")
  expect state == "true" or state == "false"
  state == "true"
}
