import test_tabs { BrowserTab, css, wait }
import ./steps/playing { call_at, cross_at, finish, open_game, open_road, place, text_of }

with test_tabs

test "a road keeps its best stars through a reload and a worse round" {
  tab = open_game()
  cross_at(tab, 3500ms, guesses: [26_000])
  expect text_of(tab, ".stars .earned span")
    == "A clean crossing | In the middle half of an opening | A guess within 4 meters"
  tab.reload()
  wait(1s)
  cross_at(tab, 2500ms)
  expect text_of(tab, ".stars .earned span") == "A clean crossing"
  expect tab.is_visible("Dawn, 3 stars") and tab.is_visible("Morning, 0 stars")
}

test "a journal that makes no sense is set aside" {
  tab = open_game()
  tab.store(:local, "journal", `{"stars":{"dawn":2}}`)
  expect tab.is_visible("Dawn, 2 stars")
  tab.store(:local, "journal", `{"stars":{"dawn":99}}`)
  tab.reload()
  expect tab.is_visible("Dawn, 0 stars")
}

test "a round's stars are kept if another road is chosen as the ducklings reach the pond" {
  tab = open_game()
  call_at(tab, 3500ms)
  place(tab, 26_000)
  wait(5s)
  expect text_of(tab, ".roll-call p") == "0 waiting · 0 on the road · 6 across"
  tab.click("Morning, 0 stars")
  expect tab.texts(css("nav small"))[0] == "★★★"
}

// At 5 s at night the road is clear, the mini is 62 m away, and the bus is 34 m away. Each step
// comes with the stars and the guesses that the player has by then.
table Step     | stars: Int | guesses: Int {
  call         | 1          | 0
  first_guess  | 2          | 1
  second_guess | 2          | 2
  cross        | 2          | 2
  report       | 2          | 2
  replay       | 2          | 2
}

fn take_step(tab: BrowserTab, step: Step) {
  match step {
    :call => call_at(tab, 5s)
    :first_guess => place(tab, 62_000)
    :second_guess => place(tab, 20_000)
    :cross => wait(6500ms)
    :report => finish(tab)
    :replay => {
      tab.click("Replay")
      wait(10s)
    }
  }
}

// What a visit would find if the tab were closed now.
fn stars_and_guesses(tab: BrowserTab) -> (Int, Int) {
  kept = json.decode<Journal>(tab.stored(:local, "journal") else `{}`)
  (kept.stars.get("night") else 0, kept.judgments.size)
}

test "whenever the player leaves, all that they've earned so far is saved, and only once" {
  tab = open_road(:night)
  for step in Step.all {
    take_step(tab, step)
    expect (step, stars_and_guesses(tab)) == (step, (step.stars, step.guesses))
  }
}

test "a road's stars don't give the result away before the report" {
  tab = open_road(:night)
  for step in Step.all {
    take_step(tab, step)
    shown = if tab.is_visible("Try again") { "★★☆" } else { "☆☆☆" }
    expect (step, text_of(tab, "nav [aria-pressed=true] small")) == (step, shown)
  }
}

test "two tabs that take turns keep each other's guesses" {
  set_time_limit(120s)
  tabs = [open_road(:night), open_road(:night)]
  for step in [Step.call, Step.first_guess, Step.second_guess, Step.report] {
    for tab in tabs { take_step(tab, step) }
  }

  expect stars_and_guesses(tabs[0]) == (2, 4)
}
