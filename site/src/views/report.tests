import test_tabs { css }
import ../rules/level { Level }
import ../steps/playing { cross_at, open_road, text_of }

with test_tabs

test "the report names the vehicle that the mother held the brood back for" {
  (level, call, name) = each((Level.night, 9500ms, "yellow bus"), (Level.dawn, 2s, "blue scooter"))
  tab = open_road(level)
  cross_at(tab, call)
  expect text_of(tab, ".held-back")
    == "The mother held the brood back for the {name}, which was too near to stop."
}

test "the report says nothing of holding back after a good call, or if the driver could stop" {
  tab = open_road(:dawn)
  cross_at(tab, each(3s, 5s))
  expect not text_of(tab, ".report").contains("held")
}

test "a clean crossing at Night brings everyone home, and there's no next road" {
  tab = open_road(:night)
  cross_at(tab, 5250ms)
  expect text_of(tab, ".report h2") == "Home at last, all six!"
  expect text_of(tab, ".report [role=status]") == "You set off 0.4 s into an opening of 1.0 s."
  expect tab.is_visible("Night, 2 stars")
  expect not tab.is_visible("Next road") and tab.is_focused("Try again")
  expect tab.texts(css(".strip h3")) == ["Far lane", "Lane 3", "Lane 2", "Near lane"]
}

// The opening begins 96 ms after this call.
test "a call that misses by under a tenth of a second is a whisker too early" {
  tab = open_road(:dawn)
  cross_at(tab, 17_500ms)
  expect text_of(tab, ".report [role=status]")
    .starts_with("The blue van had to brake. You were a whisker too early for the nearest opening.")
  expect text_of(tab, ".held-back")
    == "The mother held the brood back for the blue van, which was too near to stop."
}

test "a guess within half a meter is right where it was, and earns a star after a bad call" {
  tab = open_road(:dawn)
  cross_at(tab, 5s, guesses: [38_000, 15_000])
  expect tab.texts(css(".guesses li")) == [
    "You put the orange mini right where it was.",
    "You put the pink van 0.5 m farther away than it was.",
  ]
  expect text_of(tab, ".report h2") == "Screech! Quack!" and tab.is_visible("Dawn, 1 star")
}
