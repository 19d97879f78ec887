import test_tabs
import ../playing { cross_at, open_road, text_of }
import ../rules/level { Level }

with test_tabs

test "the report names the vehicle that the mother held the brood back for" {
  (level, call, name) = each((Level.night, 9500ms, "yellow bus"), (Level.dawn, 2s, "blue scooter"))
  tab = open_road(level)
  cross_at(tab, call)
  expect text_of(tab, ".held-back")
    == "The mother held the brood back for the {name}, which was too near to stop."
}

test "it says nothing of holding back after a good call, or if the driver could stop" {
  tab = open_road(:dawn)
  cross_at(tab, each(3s, 5s))
  expect not text_of(tab, ".report").contains("held")
}
