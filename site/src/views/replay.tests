import test_tabs { wait }
import ../steps/playing { cross_at, open_game, text_of }

with test_tabs

test "winding back and replaying show the round as it was" {
  tab = open_game()
  cross_at(tab, 3s)
  tab.type("Wind the replay", "5000")
  wait(2s)
  expect text_of(tab, ".roll-call p") == "0 waiting · 4 on the road · 2 across"
  tab.click("Replay")
  expect text_of(tab, ".roll-call p") == "6 waiting · 0 on the road · 0 across"
  wait(4500ms)
  expect tab.value("Wind the replay") == "5000" and text_of(tab, ".caption") == ""
}

test "watching a missed opening leaves the result alone, and ends with the round" {
  tab = open_game()
  cross_at(tab, 5s)
  tab.click("Watch the opening from 9.7 s to 11.6 s")
  wait(9s)
  expect text_of(tab, ".caption") == "If you had set off at 10.6 s…"
  expect tab.is_visible("Screech! Quack!") and text_of(tab, ".call") == "Your call, 5.0 s"
  tab.click("Try again")
  expect text_of(tab, ".caption") == ""
  expect text_of(tab, ".roll-call p") == "6 waiting · 0 on the road · 0 across"
}
