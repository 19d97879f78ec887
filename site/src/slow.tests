// Every `wait` here is in real time. Every figure from the page is in the road's, as are the times
// that the shared steps take.
import random
import test_tabs { BrowserTab, TestColor, css, wait }
import ./rules/level { Level }
import ./rules/play { Play }
import ./rules/traffic { make_round }
import ./scene/camera { height_at, project, road_width }
import ./steps/pixels { color_at, scale_of, shows_van }
import ./steps/playing {
  call_at, cross_at, cross_late_and_guess, finish, is_pressed, open_game, open_road, skip_questions,
  text_of, watch,
}
import ./steps/screens { screens_for }
import ./steps/taking_eye_test { remember_looks }

with test_tabs

fn open_slow_game() -> BrowserTab {
  tab = open_game()
  tab.click("Slow")
  tab
}

fn expect_go_after(tab: BrowserTab, time: Duration) {
  wait(time - 250ms)
  expect tab.is_disabled("Go!")
  wait(250ms)
  expect tab.is_enabled("Go!")
}

fn icon_shape(tab: BrowserTab) -> Text? { tab.attribute(css(".slow path"), "d") }

test "Slow is off at first, and shows that it's on by its icon and to a screen reader" {
  tab = open_game()
  expect not is_pressed(tab, "Slow") and tab.name_of(css(".slow")) == "Slow"
  empty_box = icon_shape(tab)
  tab.click("Slow")
  expect is_pressed(tab, "Slow") and icon_shape(tab) != empty_box
  tab.press_in("Slow", "enter")
  expect not is_pressed(tab, "Slow") and icon_shape(tab) == empty_box
}

test "S presses Slow once, even if it's held, and Ctrl S is left to the browser" {
  tab = open_game()
  tab.press("ctrl+s")
  expect not is_pressed(tab, "Slow")
  tab.key_down("s")
  tab.key_repeat("s")
  tab.key_up("s")
  expect is_pressed(tab, "Slow")
}

test "the keys still work after Slow is clicked, and S works in every part of a round" {
  tab = open_slow_game()
  tab.press("space")
  expect tab.is_visible("Watch the road…") and is_pressed(tab, "Slow")
  tab.press("s")
  wait(15s)
  tab.press("space")
  tab.click("Slow")
  tab.press("right")
  tab.press("s")
  expect not is_pressed(tab, "Slow")
  tab.press("space")
  tab.press("s")
  expect tab.is_visible("Come along, everyone") and is_pressed(tab, "Slow")
}

test "a call at 16 s with Slow on is a call at 8 s with it off" {
  set_time_limit(120s)
  (is_slow, stretch) = each((true, 2), (false, 1))
  tab = if is_slow { open_slow_game() } else { open_game() }
  tab.click("Start")
  expect_go_after(tab, 4500ms * stretch)
  expect text_of(tab, "[role=timer]") == "30 s left"
  wait(3500ms * stretch)
  tab.click("Go!")
  skip_questions(tab)
  wait(2s * stretch)
  expect text_of(tab, ".roll-call p") == "0 waiting · 4 on the road · 2 across"
  finish(tab, stretch: stretch)
  expect text_of(tab, ".report [role=status]") == "You set off 1.1 s into an opening of 2.2 s."
  expect text_of(tab, ".call") == "Your call, 3.5 s" and tab.is_visible("Dawn, 2 stars")
}

test "with Slow on, a bad call and its guesses count as usual" {
  tab = open_slow_game()
  cross_late_and_guess(tab, stretch: 2)
  expect text_of(tab, ".report [role=status]")
    .starts_with("The pink van had to brake. You were 0.4 s too late")
  expect tab.texts(css(".guesses li")) == [
    "You put the orange mini 8.2 m nearer than it was.",
    "You put the pink van 5.5 m farther away than it was.",
  ]
  expect tab.count(css(".roads-chart .dot")) == 2
}

test "the welcome, the report, the diagram and what's saved are the same at either pace" {
  set_time_limit(120s)
  seen = [2, 1].map(stretch => {
    tab = open_game()
    for key in ["slow", "journal"] { tab.store(:local, key, none) }
    if stretch == 2 { tab.click("Slow") }
    welcome = text_of(tab, ".prompt")
    cross_late_and_guess(tab, stretch: stretch)
    words = text_of(tab, "nav, .report, .diagram, .roads-chart")
    shapes = tab.bounding_boxes(css(".diagram svg *, .opening, .call"))
    journal = tab.stored(:local, "journal")
    tab.close()
    (welcome, words, shapes, journal)
  })

  expect seen[0] == seen[1]
}

test "with Slow on, the countdown takes a minute, and Try again then waits for 1.5 real seconds" {
  set_time_limit(120s)
  tab = open_slow_game()
  tab.click("Start")
  wait(29_500ms)
  expect text_of(tab, "[role=timer]") == "20 s left"
  wait(39_250ms)
  expect text_of(tab, "[role=timer]") == "1 s left"
  wait(250ms)
  expect tab.is_visible("Still on the grass")
  wait(1250ms)
  tab.press("space")
  expect tab.is_visible("Still on the grass")
  wait(500ms)
  tab.press("space")
  expect tab.is_visible("Watch the road…")
}

test "with Slow on, the road is at just half pace even at 60 frames a second" {
  set_time_limit(120s)
  tab = open_slow_game()
  tab.set_frame_rate(60)
  wait(500ms)
  tab.click("Start")
  wait(8950ms)
  expect tab.is_disabled("Go!")
  wait(100ms)
  expect tab.is_enabled("Go!")
}

test "with Slow on, the van is painted at half its pace, even once Slow has been pressed again" {
  tab = open_game()
  tab.click("Slow")
  tab.click("Start")
  wait(9s)
  expect shows_van(tab, 54.5) and not shows_van(tab, 42.0)
  tab.press("s")
  wait(500ms)
  expect shows_van(tab, 52.5)
  wait(13_500ms)
  expect shows_van(tab, -1.5)
}

// The colors along the far lane's approach, where a bus is, this long after Slow was or wasn't
// pressed.
fn approach_before_start(is_slow: Bool, time: Duration) -> List<TestColor> {
  tab = open_game()
  tab.store(:local, "slow", "{is_slow}")
  wait(time)
  colors = List.filled_by(12, step => color_at(tab, project(56.0 + 2.0 * F64(step), 4.5, up: 2)))
  tab.store(:local, "slow", none)
  tab.close()
  colors
}

test "Slow slows the vehicles that drive by before Start" {
  set_time_limit(120s)
  slowed = approach_before_start(true, 1s)
  expect slowed == approach_before_start(false, 500ms)
  expect slowed != approach_before_start(false, 1s)
}

fn replay_time(tab: BrowserTab) -> Text? { tab.attribute("Wind the replay", "aria-valuetext") }

test "a replay changes pace when S is pressed, and neither jumps nor changes the report" {
  tab = open_game()
  cross_at(tab, 3500ms)
  report = text_of(tab, ".report")
  tab.click("Replay")
  for (real, shown) in [(2s, "3.0 s"), (2s, "4.0 s"), (1s, "5.0 s")] {
    wait(real)
    expect replay_time(tab) == shown
    tab.press("s")
    expect replay_time(tab) == shown and text_of(tab, ".report") == report
  }
}

test "Slow outlasts a reload, the eye test and starting afresh, and the eye test isn't slowed" {
  set_time_limit(120s)
  tab = open_slow_game()
  tab.reload()
  wait(1s)
  expect is_pressed(tab, "Slow")
  tab.click("Eye test")
  tab.click("Start")
  wait(9s)
  expect text_of(tab, ".prompt h2") == "Look 1 of 24"
  wait(250ms)
  expect text_of(tab, ".prompt h2") == "Where's the blue sports car now?"
    and is_pressed(tab, "Slow")

  tab.click("Dawn, 0 stars")
  tab.click("Start")
  expect_go_after(tab, 9s)
  tab.click("Go!")
  finish(tab, stretch: 2)
  tab.click("Start afresh")
  tab.click("Forget them")
  expect tab.is_visible("Start") and is_pressed(tab, "Slow")
  tab.reload()
  expect is_pressed(tab, "Slow")
}

test "what was saved before there was a Slow button opens, with Slow off" {
  tab = open_game()
  tab.store(:local, "sound", "false")
  tab.store(
    :local,
    "journal",
    `{"stars":{"dawn":2},"judgments":[{"build":"small","time_hidden":2000,"error":6000}]}`,
  )
  remember_looks(tab, 3, _ => 20_000)
  tab.reload()
  wait(1s)
  expect not is_pressed(tab, "Slow")
  expect not is_pressed(tab, "Sound") and tab.is_visible("Dawn, 2 stars")
  cross_at(tab, 3500ms)
  expect text_of(tab, ".call") == "Your call, 3.5 s" and tab.count(css(".roads-chart .dot")) == 1
  tab.click("Eye test")
  expect text_of(tab, ".count") == "Look 4 of 24"
}

test "two tabs share one Slow" {
  (first, second) = (open_game(), open_game())
  first.click("Slow")
  expect is_pressed(second, "Slow")
  second.press("s")
  expect not is_pressed(first, "Slow")
}

fn waiting_change(tab: BrowserTab) -> Text { text_of(tab, ".waiting-change") }

test "Slow that's pressed in mid-round, in this tab or another, waits for the next round" {
  set_time_limit(120s)
  (other, tab) = (open_game(), open_game())
  tab.click("Start")
  wait(8s)
  if each(false, true) { other.press("s") } else { tab.press("s") }
  expect is_pressed(tab, "Slow") and tab.stored(:local, "slow") == "true"
  wait(1500ms)
  tab.press("space")
  notice = waiting_change(tab)
  finish(tab)
  expect text_of(tab, ".call") == "Your call, 5.0 s"
  expect text_of(tab, ".report [role=status]").contains("You were 0.4 s too late")
  expect notice == "Slow is waiting for this round to end"
  tab.click("Try again")
  expect waiting_change(tab) == ""
  expect_go_after(tab, 9s)
}

test "a second press of Slow in mid-round takes the change back" {
  tab = open_game()
  tab.click("Start")
  wait(8s)
  for _ in 0..2 { tab.press("s") }
  expect waiting_change(tab) == ""
  tab.press("space")
  finish(tab)
  tab.click("Try again")
  expect_go_after(tab, 4500ms)
}

test "turning Slow off in mid-round doesn't spoil a good call, and its replay is at full pace" {
  set_time_limit(120s)
  tab = open_slow_game()
  tab.click("Start")
  wait(16s)
  tab.click("Slow")
  wait(2s)
  tab.press("space")
  notice = waiting_change(tab)
  finish(tab, stretch: 2)
  expect text_of(tab, ".call") == "Your call, 4.5 s"
  expect text_of(tab, ".report [role=status]") == "You set off 2.1 s into an opening of 2.2 s."
  expect notice == "Full pace is waiting for this round to end" and waiting_change(tab) == ""
  tab.click("Replay")
  wait(2s)
  expect replay_time(tab) == "4.0 s"
  tab.press("s")
  wait(2s)
  expect replay_time(tab) == "5.0 s" and waiting_change(tab) == ""
}

// The test browser skips transitions, so this reads the class that sets the pan's pace.
test "the crossing and a phone's pan keep the pace that the round began with" {
  set_time_limit(120s)
  (is_slow, stretch) = each((false, 1), (true, 2))
  tab = if is_slow { open_slow_game() } else { open_game() }
  tab.resize(390, 700)
  call_at(tab, 3500ms, stretch: stretch)
  skip_questions(tab)
  wait(250ms)
  tab.press("s")
  wait(2s * stretch - 250ms)
  expect text_of(tab, ".roll-call p") == "0 waiting · 4 on the road · 2 across"
  expect tab.count(css(".stage.crossing.slowed")) == stretch - 1
}

test "choosing a road ends the wait for a change of pace, and its round is slow" {
  tab = open_game()
  tab.click("Start")
  wait(6s)
  tab.press("s")
  expect waiting_change(tab) == "Slow is waiting for this round to end"
  tab.click("Morning, 0 stars")
  expect waiting_change(tab) == ""
  tab.press("space")
  expect_go_after(tab, 9s)
}

// All that can be pressed in a round, without calling, answering or leaving it.
type Press = s_key | slow_button | other_tab | sound_button | arrow_key | words

fn press(tab: BrowserTab, choice: Press) {
  match choice {
    :s_key => tab.press("s")
    :slow_button => tab.click("Slow")
    :other_tab => tab.store(:local, "slow", "{not is_pressed(tab, "Slow")}")
    :sound_button => tab.click("Sound")
    :arrow_key => tab.press("left")
    :words => tab.click(css(".prompt h2"))
  }
}

fn expect_to_show(tab: BrowserTab, play: Play) {
  tally = play.roll_call()
  timer = if play.can_call() { " | {play.seconds_left()} s left" } else { "" }
  due = "{tally.waiting} waiting · {tally.on_road} on the road · {tally.across} across{timer}"
  expect (play.now, text_of(tab, ".roll-call p, [role=timer]")) == (play.now, due)
}

// This presses things at random, and holds the page to a stopwatch.
test "whatever is pressed, a round keeps the pace that it began with until its report" {
  set_time_limit(240s)
  seed = each(0..3)
  var rng = random.new(seed)
  tab = open_game()
  for round, button in ["Start", "Try again"] {
    began_slow = (seed + round) % 2 == 1
    if is_pressed(tab, "Slow") != began_slow { tab.click("Slow") }
    tab.click(button)
    var play = Play(:dawn, make_round(:dawn, 1))
    play.start()
    call = 500 * rng.below(6)
    while play.phase != :over {
      press(tab, Press.all[rng.below(Press.all.size)])
      wait(500ms)
      play.advance(if began_slow { 250 } else { 500 })
      expect_to_show(tab, play)
      if play.phase == :guessing {
        tab.click("No idea")
        play.answer(none)
      } else if play.can_call() and play.now == call {
        tab.click("Go!")
        play.call()
      }
    }

    expect tab.is_visible("Try again")
  }
}

test "on every screen, a change of pace that's waiting shows, and moves and covers nothing" {
  set_time_limit(240s)
  level = each(Level.dawn, Level.teatime, Level.night)
  tab = open_road(level)
  tab.click("Slow")
  watch(tab, 5500ms)
  parts = css("header button, canvas, .prompt button")
  for screen in screens_for(level) {
    tab.resize(screen.width, screen.height)
    before = tab.bounding_boxes(parts)
    tab.press("s")
    expect (screen, tab.bounding_boxes(parts)) == (screen, before)
    (notice, canvas) = (tab.bounding_box(css(".waiting-change")), tab.bounding_box(css("canvas")))
    expect (screen, screen.shows(notice)) == (screen, true)

    // The road climbs to the left, so that corner is the nearest to the roof of a far truck.
    scale = scale_of(canvas)
    roof = height_at((notice.x - canvas.x) / scale, road_width(level.far_lane), up: 3.1)
    expect (screen, notice.y + notice.height < canvas.y + roof * scale) == (screen, true)
    tab.press("s")
  }
}

test "a tap on the picture makes the call, even where it says that a change is waiting" {
  tab = open_game()
  watch(tab, 3s)
  tab.press("s")
  (notice, canvas) = (tab.bounding_box(css(".waiting-change")), tab.bounding_box(css("canvas")))
  tab.point_at(css("canvas"), notice.x - canvas.x + 20.0, notice.y - canvas.y + 8.0)
  tab.pointer_down()
  expect tab.is_visible("Where's the pink van now?")
}
