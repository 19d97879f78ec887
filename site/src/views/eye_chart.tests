import test_tabs { BrowserTab, css, wait }
import ../playing { cross_at, finish, open_game, text_of, watch }

with test_tabs

// Stores guesses that put small vehicles 6 m too far away, and as many that put large ones 2 m too
// near.
pub fn remember_guesses(tab: BrowserTab, pairs: Size) {
  small = `{"build":"small","time_hidden":2000,"error":6000}`
  large = `{"build":"large","time_hidden":4000,"error":-2000}`
  tab.store(
    :local,
    "journal",
    `{"judgments":[` + List.filled(pairs, "{small},{large}").join(",") + "]}",
  )
}

fn guess_the_mini(tab: BrowserTab) {
  watch(tab, 5s)
  tab.press("space")
  tab.type("Your guess", "-44")
  tab.press("enter")
  finish(tab)
}

test "a guess is counted once, and plotted by its time and its error" {
  tab = open_game()
  guess_the_mini(tab)
  tab.click("Replay")
  wait(9s)
  expect tab.texts(css("dd"))
    == ["1 of 1 put over 1 m too far away. On average, 5.8 m too far.", "No guesses yet."]
  expect text_of(tab, ".answer") == "It's too soon to say. It takes 5 guesses of each sort."

  // The mini's tail went in at 4.3 s.
  (chart, dot) = (tab.bounding_box(css(".scatter")), tab.bounding_box(css(".dot")))
  expect (8.0 * (dot.x + dot.width / 2.0 - chart.x) / chart.width).round_to(1) == 0.7
  expect (10.0 - 20.0 * (dot.y + dot.height / 2.0 - chart.y) / chart.height).round_to(1) == 5.8
  expect tab.bounding_box(css(".mean")).overlaps(dot)
}

test "a habit shows once there are enough guesses, and starting afresh forgets it" {
  tab = open_game()
  remember_guesses(tab, 5)
  cross_at(tab, 3s)
  tab.click("Start afresh")
  tab.click("Cancel")
  expect text_of(tab, ".answer") == "Yes, and the large, slow ones don't."
  expect tab.texts(css("dd"))[1] == "0 of 5 put over 1 m too far away. On average, 2.0 m too near."
  tab.click("Start afresh")
  tab.click("Forget them")
  expect tab.is_visible("Dawn, 0 stars")
  cross_at(tab, 3s)
  expect text_of(tab, "dd") == "No guesses yet. | No guesses yet."
}

test "only the latest 40 guesses are kept" {
  tab = open_game()
  remember_guesses(tab, 20)
  guess_the_mini(tab)
  expect tab.count(css(".dot")) == 40
    and tab.attribute(css(".dot:last-child"), "data-build") == "small"
}
