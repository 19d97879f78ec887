import test_tabs { BrowserTab, css, wait }
import ../steps/playing { cross_at, open_game, text_of }

with test_tabs

// Stores so many guesses about each build, the small ones first. Unless `errors` says otherwise,
// they put small vehicles 6 m too far away, and large ones 2 m too near.
fn remember_guesses(tab: BrowserTab, small: Size, large: Size, errors: (Int, Int) = (6000, -2000)) {
  guesses = List.filled(small, `{"build":"small","time_hidden":2000,"error":` + "{errors.0}}")
    + List.filled(large, `{"build":"large","time_hidden":4000,"error":` + "{errors.1}}")
  tab.store(:local, "journal", `{"judgments":[` + guesses.join(",") + "]}")
}

test "a guess is counted once, and plotted by its time and its error" {
  tab = open_game()
  cross_at(tab, 5s, guesses: [44_000])
  tab.click("Replay")
  wait(9s)
  expect tab.texts(css("dd"))
    == ["1 of 1 put over 1 m too far away. On average, 5.8 m too far.", "No guesses yet."]
  expect text_of(tab, ".answer") == "It's too soon to say. It takes 5 guesses of each sort."

  // The mini's tail went in at 4.3 s.
  (chart, dot) = (tab.bounding_box(css(".scatter")), tab.bounding_box(css(".dot")))
  expect (8.0 * (dot.x + dot.width / 2.0 - chart.x) / chart.width).round_to(1) == 0.7
  expect (10.0 - 20.0 * (dot.y + dot.height / 2.0 - chart.y) / chart.height).round_to(1) == 5.8
  expect tab.bounding_box(css(".mean")).overlaps(dot)
}

test "a habit shows once there are enough guesses, and starting afresh forgets it" {
  tab = open_game()
  remember_guesses(tab, 5, 5)
  cross_at(tab, 3s)
  tab.click("Start afresh")
  tab.click("Cancel")
  expect text_of(tab, ".answer")
    == "Yes, and the large, slow ones don't. It's only an early sign. A firm answer takes 12 guesses of each sort."
  expect tab.texts(css("dd"))[1] == "0 of 5 put over 1 m too far away. On average, 2.0 m too near."
  tab.click("Start afresh")
  tab.click("Forget them")
  expect tab.is_visible("Dawn, 0 stars")
  cross_at(tab, 3s)
  expect text_of(tab, "dd") == "No guesses yet. | No guesses yet."
}

test "only the latest 40 guesses are kept" {
  tab = open_game()
  remember_guesses(tab, 20, 20)
  cross_at(tab, 5s, guesses: [44_000])
  expect tab.count(css(".dot")) == 40
    and tab.attribute(css(".dot:last-child"), "data-build") == "small"
}

// The answer as the report gives it, and as it's given beside the chart.
fn answers(tab: BrowserTab) -> (Text?, Text) {
  asked = "Do small, fast vehicles seem farther away to you? "
  (text_of(tab, ".conclusion").strip_prefix(asked), text_of(tab, ".answer"))
}

fn firm(words: Str) -> (Text?, Text) { (words, words) }

fn early(words: Str) -> (Text?, Text) {
  sign = "{words} It's only an early sign."
  (sign, "{sign} A firm answer takes 12 guesses of each sort.")
}

const yes = "Yes, and the large, slow ones don't."

test "an answer is only an early sign from five guesses of each sort until there are twelve" {
  tab = open_game()
  cross_at(tab, 3s)
  too_soon: (Text?, Text) =
    ("It's too soon to say.", "It's too soon to say. It takes 5 guesses of each sort.")
  for (small, large, expected) in [
    (5, 5, early(yes)),
    (12, 11, early(yes)),
    (11, 12, early(yes)),
    (35, 5, early(yes)),
    (12, 12, firm(yes)),
    (4, 20, too_soon),
    (20, 4, too_soon),
  ] {
    remember_guesses(tab, small, large)
    expect (small, large, answers(tab)) == (small, large, expected)
  }
}

test "each of the roads' answers can be an early sign, and fits on a small phone" {
  tab = open_game()
  tab.resize(320, 568)
  cross_at(tab, 3s)
  for (errors, words) in [
    ((0, 0), "Not consistently."),
    ((6000, -2000), yes),
    ((6000, 6000), "Yes, but so do most of the large, slow ones."),
    ((-6000, 0), "No, they seem nearer."),
  ] {
    remember_guesses(tab, 6, 6, errors: errors)
    expect answers(tab) == early(words) and not tab.overflows_horizontally(css("html"))
    remember_guesses(tab, 12, 12, errors: errors)
    expect answers(tab) == firm(words)
  }
}

test "a new guess is counted with those that were saved" {
  tab = open_game()
  remember_guesses(tab, 11, 12)
  tab.reload()
  wait(1s)
  cross_at(tab, 5s, guesses: [44_000])
  expect answers(tab) == firm(yes)
}

test "a firm answer is early again once the twelfth guess of a sort is no longer kept" {
  tab = open_game()
  remember_guesses(tab, 12, 28)
  cross_at(tab, 5s, guesses: [none, 12_000])
  expect answers(tab) == early(yes)
}
