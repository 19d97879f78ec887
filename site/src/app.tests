import test_tabs { css, wait }
import ./steps/playing { cross_at, finish, open_game, skip_questions, text_of, watch }

with test_tabs

test "a good call gets everyone over, and leads to the next road" {
  tab = open_game()
  expect text_of(tab, ".prompt strong") == "2.7 s"
  cross_at(tab, 3s)
  expect text_of(tab, ".report [role=status]") == "You set off 0.6 s into an opening of 2.2 s."
  expect text_of(tab, ".roll-call p") == "0 waiting · 0 on the road · 6 across"
  tab.click("Next road")
  expect text_of(tab, ".prompt h2") == "Mill Road 2 lanes"
  expect text_of(tab, ".roll-call p") == "6 waiting · 0 on the road · 0 across"
}

test "a bad call names who braked, and everyone still gets over" {
  tab = open_game()
  (time, words) = each(
    (5s, "The pink van had to brake. You were 0.4 s too late"),
    (9s, "The purple sports car had to brake. You were 0.7 s too early"),
  )
  cross_at(tab, time)
  expect text_of(tab, ".report [role=status]").starts_with(words)
  expect text_of(tab, ".roll-call p") == "0 waiting · 0 on the road · 6 across"
  expect not tab.is_visible("Next road") and tab.is_focused("Try again")
}

test "a press while the brood lines up does nothing, and time can run out" {
  tab = open_game()
  watch(tab, -1s)
  expect tab.is_disabled("Go!")
  tab.press("space")
  tab.click(css("canvas"))
  wait(11s)
  expect text_of(tab, "[role=timer]") == "20 s left"
  wait(20s)
  expect tab.is_visible("Still on the grass")
  expect text_of(tab, ".roll-call p") == "6 waiting · 0 on the road · 0 across"
}

test "the picture and the button both make the call, and a second press doesn't change it" {
  tab = open_game()
  watch(tab, 3s)
  tab.click(each(css("canvas"), "Go!"))
  skip_questions(tab)
  wait(2s)
  expect text_of(tab, ".roll-call p") == "0 waiting · 4 on the road · 2 across"
  expect text_of(tab, "[data-place=across]") == "Pip | Dot"
  tab.click(css("canvas"))
  finish(tab)
  expect text_of(tab, ".report [role=status]") == "You set off 0.6 s into an opening of 2.2 s."
}

test "the round waits while its tab is hidden" {
  tab = open_game()
  watch(tab, 1s)
  tab.hide()
  wait(1m)
  tab.show()
  wait(500ms)
  expect text_of(tab, "[role=timer]") == "29 s left"
}

test "poking at a finished round at random breaks nothing" {
  set_time_limit(120s)
  tab = open_game()
  cross_at(tab, 5s)
  tab.run_random_steps(30)
}

test "Space just after time has run out leaves the diagram there to be read" {
  tab = open_game()
  watch(tab, 30_250ms)
  tab.press("space")
  expect tab.is_visible("Still on the grass") and tab.count(css(".opening")) == 4
}

test "no way of calling leaves the round for a second after time runs out, and then Space does" {
  tab = open_game()
  watch(tab, 30s)
  for _ in 0..4 {
    wait(250ms)
    for key in ["enter", "space"] { tab.press(key) }
    tab.click(css("canvas"))
    expect tab.is_visible("Still on the grass")

    // On some screens, this lies where Go! was.
    tab.finger_down("Try again", 20, 20)
    tab.finger_up()
    expect tab.is_visible("Still on the grass")
  }

  wait(1s)
  tab.press("space")
  expect tab.is_visible("Watch the road…")
}

test "the README's example gives its report, and two stars anywhere in its second" {
  (time, into) = each((3500ms, "1.1 s"), (3s, "0.6 s"), (3950ms, "1.5 s"))
  tab = open_game()
  tab.set_frame_rate(20)
  wait(250ms)
  watch(tab, time)
  expect text_of(tab, "[role=timer]") == "27 s left"
  tab.press("space")
  expect text_of(tab, ".prompt h2") == "Where's the pink van now?"
  tab.press("escape")
  expect text_of(tab, ".prompt h2") == "Come along, everyone"
  tab.set_frame_rate(4)
  finish(tab)
  expect text_of(tab, ".report h2, .report [role=status]")
    == "Not a feather ruffled | You set off {into} into an opening of 2.2 s."
  expect text_of(tab, ".stars .earned span")
    == "A clean crossing | In the middle half of an opening"
}
