import test_tabs { css, wait }
import ./rules/samples { small_too_far }
import ./steps/playing { call_at, cross_at, move_marker, open_game, place, text_of, watch }
import ./steps/taking_eye_test { looks, remember_looks, start_test, take_looks, wait_for_question }

with test_tabs

test "an eye test is carried on after a round and a reload, and leaves the roads' journal alone" {
  set_time_limit(240s)
  guesses = List.filled(5, `{"build":"small","time_hidden":2000,"error":6000}`)
    + List.filled(5, `{"build":"large","time_hidden":4000,"error":-2000}`)
  journal = `{"stars":{"dawn":2},"judgments":[` + guesses.join(",") + "]}"
  tab = open_game()
  tab.store(:local, "journal", journal)
  tab.reload()
  tab.click("Eye test")
  tab.click("Start")
  take_looks(tab, 0, 10, look => small_too_far(look))
  wait(2s)
  tab.click("Dawn, 2 stars")
  watch(tab, 31s)
  expect tab.is_visible("Still on the grass")

  // Another seed doesn't change a test that's been begun.
  tab.visit("/?seed=2")
  tab.click("Eye test")
  expect text_of(tab, ".count") == "Look 11 of 24" and not tab.is_visible("Start")
  tab.click("Carry on")
  wait(4s)
  expect text_of(tab, ".prompt h2") == "Look 11 of 24"
  take_looks(tab, 10, 24, look => small_too_far(look))
  expect text_of(tab, ".miss") == "Your average miss was 2.5 m."
  expect text_of(tab, "[data-factor=size]").contains("in 12 of 12 pairs")
  expect tab.stored(:local, "journal") == journal
  tab.click("Dawn, 2 stars")
  watch(tab, 31s)
  expect tab.count(css(".roads-chart .dot")) == 10
}

test "starting afresh forgets the eye tests, once the player has said yes" {
  set_time_limit(240s)
  tab = open_game()
  remember_looks(tab, 24, look => look.distance + 6000)
  tab.click("Eye test")
  tab.click("Test again")
  tab.click("Dawn, 0 stars")
  watch(tab, 31s)
  tab.click("Start afresh")
  tab.click("Cancel")
  expect tab.stored(:local, "eye_test")?.contains(`"last_miss":6000`) == true
  tab.click("Start afresh")
  tab.click("Forget them")
  tab.click("Eye test")
  tab.click("Start")
  take_looks(tab, 0, 24, look => look.distance - 4000)
  expect text_of(tab, ".miss") == "Your average miss was 4.0 m."
  tab.click("Start afresh")
  tab.click("Forget them")
  tab.click("Eye test")
  expect tab.is_focused("Start")
}

test "choosing the eye test ends a round, and it's offered beside the roads' chart too" {
  tab = open_game()
  call_at(tab, 3500ms)
  move_marker(tab, 26_000)
  tab.click("Eye test")
  wait(10s)
  expect text_of(tab, "nav [aria-pressed=true]") == "Eye test" and tab.is_visible("Dawn, 2 stars")
  expect text_of(tab, ".roll-call p") == "6 waiting · 0 on the road · 0 across"
  tab.click("Dawn, 2 stars")
  cross_at(tab, 3s)
  tab.click("Take the eye test")
  expect tab.is_focused("Start") and tab.count(css(".diagram, .report")) == 0
}

test "a look takes no answer until time freezes, and then the keys work as on a road" {
  tab = start_test()
  wait(2s)
  for key in ["escape", "space", "enter"] { tab.press(key) }
  tab.click(css("canvas"))
  expect text_of(tab, ".prompt h2") == "Look 1 of 24"
  wait_for_question(looks[0])
  tab.press("enter")
  expect tab.is_disabled("It's there") and tab.value("Your guess") == "{-looks[0].start / 1000}"
  tab.press("left")
  tab.press("enter")
  wait_for_question(looks[1])
  expect tab.is_disabled("It's there") and tab.value("Your guess") == "{-looks[1].start / 1000}"
  tab.press("escape")
  expect text_of(tab, ".prompt h2") == "Look 3 of 24"
  expect tab.stored(:local, "eye_test")?.contains("[{looks[0].start + 1000},null]") == true
}

test "two tabs on one look give it one answer, and then both go on to the next" {
  set_time_limit(120s)
  (first, second) = (start_test(), open_game())
  second.click("Eye test")
  second.click("Carry on")
  wait_for_question(looks[0])
  place(first, 20_000)
  place(second, 30_000)
  expect [first, second].all(tab => text_of(tab, ".prompt h2") == "Look 2 of 24")
  expect first.stored(:local, "eye_test")?.contains(`"answers":[20000]`) == true
}

test "an eye test goes on when nothing can be saved" {
  tab = open_game()
  tab.set_storage_full(true)
  tab.click("Eye test")
  tab.click("Start")
  take_looks(tab, 0, 2, _ => 20_000)
  expect text_of(tab, ".prompt h2") == "Look 3 of 24"
}

test "a saved eye test that makes no sense is set aside, and the stars aren't" {
  tab = open_game()
  tab.store(:local, "journal", `{"stars":{"dawn":2}}`)
  tab.store(:local, "eye_test", `{"looks":[],"answers":[1]}`)
  tab.reload()
  tab.click("Eye test")
  expect tab.is_focused("Start") and tab.is_visible("Dawn, 2 stars")
}
