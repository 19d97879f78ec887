// The steps of an eye test, for the page tests to share.
import json
import test_tabs { BrowserTab, wait }
import ../rules/eye_test { test_to_take }
import ../rules/look { Look, draw_looks }
import ./playing { open_game, place, text_of }

pub const looks = draw_looks(1)

pub fn start_test() -> BrowserTab {
  tab = open_game()
  tab.click("Eye test")
  tab.click("Start")
  tab
}

// Waits from the start of a look until its vehicle has covered the road from 85 m.
pub fn wait_for_question(look: Look) {
  wait(Duration.from_ms(750 + (85_000 - look.distance) / look.pace.speed))
}

pub fn take_looks(tab: BrowserTab, from: Int, to: Int, guess: fn(Look) -> Int?) {
  for index in from..to {
    look = looks[index]
    wait_for_question(look)
    expect text_of(tab, ".count, .prompt h2, .roll-call p")
      == "6 waiting · 0 on the road · 0 across"
        + " | Where's the {look.vehicle().name()} now? | Look {index + 1} of 24"
    place(tab, guess(look))
  }
}

// Saves a test of which so many looks are over, as another tab would.
pub fn remember_looks(tab: BrowserTab, count: Int, guess: fn(Look) -> Int?) {
  var taken = test_to_take(none, looks)
  for index in 0..count { taken.answer(index, looks[index], guess(looks[index])) }
  tab.store(:local, "eye_test", json.encode(taken))
}

// Saves a test that has these looks, and no answers yet.
pub fn remember_new_test(tab: BrowserTab, chosen: [Look]) {
  tab.store(:local, "eye_test", json.encode(test_to_take(none, chosen)))
}

pub fn show_result(guess: fn(Look) -> Int?) -> BrowserTab {
  tab = open_game()
  remember_looks(tab, 24, guess)
  tab.click("Eye test")
  tab
}
