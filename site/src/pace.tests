// Plays rounds while pressing things at random, and holds the page to a stopwatch.
import random
import test_tabs { BrowserTab, css, wait }
import ./rules/play { Play }
import ./rules/traffic { make_round }
import ./steps/playing { is_pressed, open_game, text_of }

with test_tabs

// All that can be pressed in a round, without calling, answering or leaving it.
type Press = s_key | slow_button | other_tab | sound_button | arrow_key | words

fn press(tab: BrowserTab, choice: Press) {
  match choice {
    :s_key => tab.press("s")
    :slow_button => tab.click("Slow")
    :other_tab => tab.store(:local, "slow", "{not is_pressed(tab, "Slow")}")
    :sound_button => tab.click("Sound")
    :arrow_key => tab.press("left")
    :words => tab.click(css(".prompt h2"))
  }
}

fn expect_to_show(tab: BrowserTab, play: Play) {
  tally = play.roll_call()
  timer = if play.can_call() { " | {play.seconds_left()} s left" } else { "" }
  due = "{tally.waiting} waiting · {tally.on_road} on the road · {tally.across} across{timer}"
  expect (play.now, text_of(tab, ".roll-call p, [role=timer]")) == (play.now, due)
}

test "whatever is pressed, a round keeps the pace that it began with until its report" {
  set_time_limit(240s)
  seed = each(0..3)
  var rng = random.new(seed)
  tab = open_game()
  for round, button in ["Start", "Try again"] {
    began_slow = (seed + round) % 2 == 1
    if is_pressed(tab, "Slow") != began_slow { tab.click("Slow") }
    tab.click(button)
    var play = Play(:dawn, make_round(:dawn, 1))
    play.start()
    call = 500 * rng.below(6)
    while play.phase != :over {
      press(tab, Press.all[rng.below(Press.all.size)])
      wait(500ms)
      play.advance(if began_slow { 250 } else { 500 })
      expect_to_show(tab, play)
      if play.phase == :guessing {
        tab.click("No idea")
        play.answer(none)
      } else if play.can_call() and play.now == call {
        tab.click("Go!")
        play.call()
      }
    }

    expect tab.is_visible("Try again")
  }
}
