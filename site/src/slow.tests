// Every wait here is in real time, and every figure from the page is in the road's.
import test_tabs { BrowserTab, becomes_true, css, wait }
import ./playing { open_game, skip_questions, text_of }
import ./testing { place, remember_looks }

with test_tabs

fn open_slow_game() -> BrowserTab {
  tab = open_game()
  tab.click("Slow")
  tab
}

fn is_pressed(tab: BrowserTab) -> Bool { tab.attribute("Slow", "aria-pressed") == "true" }

fn call_after(tab: BrowserTab, time: Duration) {
  tab.click("Start")
  wait(time)
  tab.press("space")
}

fn wait_for_report(tab: BrowserTab) {
  skip_questions(tab)
  expect becomes_true(24s, () => tab.is_visible("Try again"))
}

fn icon_shape(tab: BrowserTab) -> Text? { tab.attribute(css(".slow path"), "d") }

test "Slow is off at first, and shows that it's on by its icon and to a screen reader" {
  tab = open_game()
  expect tab.attribute("Slow", "aria-pressed") == "false" and tab.name_of(css(".slow")) == "Slow"
  empty_box = icon_shape(tab)
  tab.click("Slow")
  expect is_pressed(tab) and icon_shape(tab) != empty_box
  tab.press_in("Slow", "enter")
  expect not is_pressed(tab) and icon_shape(tab) == empty_box
}

test "S presses it once, even if it's held, and Ctrl S is left to the browser" {
  tab = open_game()
  tab.press("ctrl+s")
  expect not is_pressed(tab)
  tab.key_down("s")
  tab.key_repeat("s")
  tab.key_up("s")
  expect is_pressed(tab)
}

test "the keys still work after Slow is clicked, and S works in every part of a round" {
  tab = open_slow_game()
  tab.press("space")
  expect tab.is_visible("Watch the road…") and is_pressed(tab)
  tab.press("s")
  wait(15s)
  tab.press("space")
  tab.click("Slow")
  tab.press("right")
  tab.press("s")
  expect not is_pressed(tab)
  tab.press("space")
  tab.press("s")
  expect tab.is_visible("Come along, everyone") and is_pressed(tab)
}

test "a call at 16 s with Slow on is a call at 8 s with it off" {
  set_time_limit(120s)
  (is_slow, pace) = each((true, 2), (false, 1))
  tab = if is_slow { open_slow_game() } else { open_game() }
  tab.click("Start")
  wait(4500ms * pace - 250ms)
  expect tab.is_disabled("Go!")
  wait(250ms)
  expect tab.is_enabled("Go!") and text_of(tab, "[role=timer]") == "30 s left"
  wait(3500ms * pace)
  tab.click("Go!")
  skip_questions(tab)
  wait(2s * pace)
  expect text_of(tab, ".roll-call p") == "0 waiting · 4 on the road · 2 across"
  wait_for_report(tab)
  expect text_of(tab, ".report [role=status]") == "You set off 1.1 s into an opening of 2.2 s."
  expect text_of(tab, ".call") == "Your call, 3.5 s" and tab.is_visible("Dawn, 2 stars")
}

// Calls at 5 s by the road's clock, and puts the mini at 30 m and the van at 20 m.
fn call_late_and_guess(tab: BrowserTab, time: Duration) {
  call_after(tab, time)
  for guess in [30_000, 20_000] { place(tab, guess) }
  wait_for_report(tab)
}

test "a bad call and its guesses count as usual" {
  tab = open_slow_game()
  call_late_and_guess(tab, 19s)
  expect text_of(tab, ".report [role=status]")
    .starts_with("The pink van had to brake. You were 0.4 s too late")
  expect tab.texts(css(".guesses li")) == [
    "You put the orange mini 8.2 m nearer than it was.",
    "You put the pink van 5.5 m farther away than it was.",
  ]
  expect tab.count(css(".roads-chart .dot")) == 2
}

test "the welcome, the report, the diagram and what's saved are the same at either pace" {
  set_time_limit(120s)
  seen = [19s, 9500ms].map(time => {
    tab = open_game()
    for key in ["slow", "journal"] { tab.store(:local, key, none) }
    if time == 19s { tab.click("Slow") }
    welcome = text_of(tab, ".prompt")
    call_late_and_guess(tab, time)
    words = text_of(tab, "nav, .report, .diagram, .roads-chart")
    shapes = tab.bounding_boxes(css(".diagram svg *, .opening, .call"))
    journal = tab.stored(:local, "journal")
    tab.close()
    (welcome, words, shapes, journal)
  })

  expect seen[0] == seen[1]
}

test "the countdown takes a minute, and Try again then waits for 1.5 real seconds" {
  set_time_limit(120s)
  tab = open_slow_game()
  tab.click("Start")
  wait(29_500ms)
  expect text_of(tab, "[role=timer]") == "20 s left"
  wait(39_250ms)
  expect text_of(tab, "[role=timer]") == "1 s left"
  wait(250ms)
  expect tab.is_visible("Still on the grass")
  wait(1250ms)
  tab.press("space")
  expect tab.is_visible("Still on the grass")
  wait(500ms)
  tab.press("space")
  expect tab.is_visible("Watch the road…")
}

test "at 60 frames a second, the road is still at just half pace" {
  set_time_limit(120s)
  tab = open_slow_game()
  tab.set_frame_rate(60)
  wait(500ms)
  tab.click("Start")
  wait(8950ms)
  expect tab.is_disabled("Go!")
  wait(100ms)
  expect tab.is_enabled("Go!")
}

fn replay_time(tab: BrowserTab) -> Text? { tab.attribute("Wind the replay", "aria-valuetext") }

test "a replay changes pace when S is pressed, and neither jumps nor changes the report" {
  tab = open_game()
  call_after(tab, 8s)
  wait_for_report(tab)
  report = text_of(tab, ".report")
  tab.click("Replay")
  for (real, shown) in [(2s, "3.0 s"), (2s, "4.0 s"), (1s, "5.0 s")] {
    wait(real)
    expect replay_time(tab) == shown
    tab.press("s")
    expect replay_time(tab) == shown and text_of(tab, ".report") == report
  }
}

test "Slow outlasts a reload, the eye test and starting afresh, and the eye test isn't slowed" {
  set_time_limit(120s)
  tab = open_slow_game()
  tab.reload()
  wait(1s)
  expect is_pressed(tab)
  tab.click("Eye test")
  tab.click("Start")
  wait(9s)
  expect text_of(tab, ".prompt h2") == "Look 1 of 24"
  wait(250ms)
  expect text_of(tab, ".prompt h2") == "Where's the blue sports car now?" and is_pressed(tab)

  tab.click("Dawn, 0 stars")
  tab.click("Start")
  wait(8750ms)
  expect tab.is_disabled("Go!")
  wait(250ms)
  tab.click("Go!")
  wait_for_report(tab)
  tab.click("Start afresh")
  tab.click("Forget them")
  expect tab.is_visible("Start") and is_pressed(tab)
  tab.reload()
  expect is_pressed(tab)
}

test "what was saved before there was a Slow button opens, with Slow off" {
  tab = open_game()
  tab.store(:local, "sound", "false")
  tab.store(
    :local,
    "journal",
    `{"stars":{"dawn":2},"judgments":[{"build":"small","time_hidden":2000,"error":6000}]}`,
  )
  remember_looks(tab, 3, _ => 20_000)
  tab.reload()
  wait(1s)
  expect tab.attribute("Slow", "aria-pressed") == "false"
  expect tab.attribute("Sound", "aria-pressed") == "false" and tab.is_visible("Dawn, 2 stars")
  call_after(tab, 8s)
  wait_for_report(tab)
  expect text_of(tab, ".call") == "Your call, 3.5 s" and tab.count(css(".roads-chart .dot")) == 1
  tab.click("Eye test")
  expect text_of(tab, ".count") == "Look 4 of 24"
}

test "two tabs share one Slow" {
  (first, second) = (open_game(), open_game())
  first.click("Slow")
  expect is_pressed(second)
  second.press("s")
  expect not is_pressed(first)
}

fn waiting_change(tab: BrowserTab) -> Text { text_of(tab, ".waiting-change") }

fn expect_go_after(tab: BrowserTab, time: Duration) {
  wait(time - 250ms)
  expect tab.is_disabled("Go!")
  wait(250ms)
  expect tab.is_enabled("Go!")
}

test "Slow that's pressed in mid-round, in this tab or another, waits for the next round" {
  set_time_limit(120s)
  (other, tab) = (open_game(), open_game())
  tab.click("Start")
  wait(8s)
  if each(false, true) { other.press("s") } else { tab.press("s") }
  expect is_pressed(tab) and tab.stored(:local, "slow") == "true"
  wait(1500ms)
  tab.press("space")
  notice = waiting_change(tab)
  wait_for_report(tab)
  expect text_of(tab, ".call") == "Your call, 5.0 s"
  expect text_of(tab, ".report [role=status]").contains("You were 0.4 s too late")
  expect notice == "Slow is waiting for this round to end"
  tab.click("Try again")
  expect waiting_change(tab) == ""
  expect_go_after(tab, 9s)
}

test "a second press takes the change back" {
  tab = open_game()
  tab.click("Start")
  wait(8s)
  for _ in 0..2 { tab.press("s") }
  expect waiting_change(tab) == ""
  tab.press("space")
  wait_for_report(tab)
  tab.click("Try again")
  expect_go_after(tab, 4500ms)
}

test "turning Slow off in mid-round doesn't spoil a good call, and its replay is at full pace" {
  set_time_limit(120s)
  tab = open_slow_game()
  tab.click("Start")
  wait(16s)
  tab.click("Slow")
  wait(2s)
  tab.press("space")
  notice = waiting_change(tab)
  wait_for_report(tab)
  expect text_of(tab, ".call") == "Your call, 4.5 s"
  expect text_of(tab, ".report [role=status]") == "You set off 2.1 s into an opening of 2.2 s."
  expect notice == "Full pace is waiting for this round to end" and waiting_change(tab) == ""
  tab.click("Replay")
  wait(2s)
  expect replay_time(tab) == "4.0 s"
  tab.press("s")
  wait(2s)
  expect replay_time(tab) == "5.0 s" and waiting_change(tab) == ""
}

// The test browser skips transitions, so this reads the class that sets the pan's pace.
test "the crossing and the pan keep the round's pace" {
  set_time_limit(120s)
  (is_slow, pace) = each((false, 1), (true, 2))
  tab = if is_slow { open_slow_game() } else { open_game() }
  tab.resize(390, 700)
  call_after(tab, 8s * pace)
  skip_questions(tab)
  wait(250ms)
  tab.press("s")
  wait(2s * pace - 250ms)
  expect text_of(tab, ".roll-call p") == "0 waiting · 4 on the road · 2 across"
  expect tab.count(css(".stage.crossing.slowed")) == pace - 1
}

test "choosing a road ends the wait for a change of pace, and its round is slow" {
  tab = open_game()
  tab.click("Start")
  wait(6s)
  tab.press("s")
  expect waiting_change(tab) == "Slow is waiting for this round to end"
  tab.click("Morning, 0 stars")
  expect waiting_change(tab) == ""
  tab.press("space")
  expect_go_after(tab, 9s)
}
