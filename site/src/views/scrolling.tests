// Wherever the page has been scrolled to, what the player needs next has to be in sight.
import test_tabs { BrowserTab, css, wait }
import ../rules/level { Level }
import ../rules/samples { small_too_far }
import ../steps/playing {
  call_at, cross_at, cross_late_and_guess, finish, open_game, open_road, place_all, text_of, watch,
}
import ../steps/screens { Screen, landmarks, layout_fault, out_of_sight, screens_for }
import ../steps/taking_eye_test { remember_looks }

with test_tabs

fn open_on(screen: Screen) -> BrowserTab {
  tab = open_game(has_touch: true)
  tab.resize(screen.width, screen.height)
  tab
}

fn shows_headline(tab: BrowserTab, screen: Screen) -> Bool {
  [".report h2", ".report [role=status]"].all(part => screen.shows(tab.bounding_box(css(part))))
}

fn welcome_fault(tab: BrowserTab, screen: Screen, level: Level) -> Text? {
  top_and_bottom = [(1.0, 1.0), (1.0, 659.0)]
  layout_fault(tab, screen, landmarks(level, 0) + top_and_bottom, buttons: [
    "Slow", "Sound", "Start",
  ])
}

test "on a phone, a report opens at its headline, and Space or Enter presses its main button" {
  set_time_limit(120s)
  (width, height, key) = each((375, 553, "space"), (667, 375, "enter"), (320, 480, "space"))
  screen = Screen { width, height }
  tab = open_on(screen)
  cross_late_and_guess(tab)
  expect text_of(tab, ".report h2, .report [role=status]")
    .starts_with("Screech! Quack! | The pink van had to brake.")
  expect shows_headline(tab, screen)
  tab.press(key)
  expect tab.is_visible("Watch the road…")
}

test "on a short screen, Next road shows Slow, Sound, the picture and Start" {
  set_time_limit(120s)
  (width, height) = each((844, 340), (480, 280))
  screen = Screen { width, height }
  tab = open_on(screen)
  cross_at(tab, 3500ms)
  tab.click("Next road")
  expect text_of(tab, ".prompt h2") == "Mill Road 2 lanes"
  expect welcome_fault(tab, screen, :morning) is none
}

test "so does choosing Night on a narrow one" {
  screen = Screen { width: 360, height: 540 }
  tab = open_on(screen)
  tab.click("Night, 0 stars")
  expect welcome_fault(tab, screen, :night) is none
}

test "on every road and screen, there's room for Slow, Sound, the picture and Start" {
  set_time_limit(240s)
  level = each(Level.all)

  // Each screen gets two roads, of which one has a touch screen.
  tab = open_road(level, has_touch: Int(level) % 2 == 1)
  for screen in screens_for(level) {
    tab.resize(screen.width, screen.height)
    expect (screen, welcome_fault(tab, screen, level)) == (screen, none)
  }
}

// Every way from a report to a card that has a Start button.
type Way = next_road | other_road | same_road | afresh | reload | eye_test

// Takes that way, and returns the road that it leads to.
fn leave_report(tab: BrowserTab, way: Way) -> Level {
  match way {
    :next_road => tab.click("Next road")
    :other_road => tab.click("Morning, 0 stars")
    :same_road => tab.click(css("nav button", showing: "Dawn"))
    :afresh => for button in ["Start afresh", "Forget them"] { tab.click(button) }
    :reload => tab.reload()
    :eye_test => tab.click("Take the eye test")
  }

  wait(500ms)
  if way is :same_road | :afresh | :reload { :dawn } else { :morning }
}

test "however the page was scrolled, a report and the card after it open with all that's needed" {
  set_time_limit(240s)
  (width, height) = each((320, 553), (480, 280), (844, 340))
  way = each(Way.all)
  screen = Screen { width, height }
  tab = open_on(screen)
  call_at(tab, 3s)
  tab.scroll_by(css("h1"), 0, 500)
  finish(tab)
  expect shows_headline(tab, screen) and tab.is_focused("Next road")
  tab.scroll_by(css(".report h2"), 0, 5000)
  wait(500ms)
  level = leave_report(tab, way)
  expect welcome_fault(tab, screen, level) is none and tab.is_focused("Start")
}

test "choosing the card that's already showing brings Slow and Sound back too" {
  screen = Screen { width: 480, height: 280 }
  tab = open_on(screen)
  (button, level) = each(("Dawn, 0 stars", Level.dawn), ("Eye test", Level.morning))
  tab.click(button)
  tab.scroll_by(css("h1"), 0, 30)
  expect welcome_fault(tab, screen, level) == "Slow is off the screen"
  tab.click(button)
  expect welcome_fault(tab, screen, level) is none
}

test "the longest report, and the one when time runs out, open at their headlines too" {
  set_time_limit(240s)
  (width, height, is_late) = each((320, 480, false), (480, 280, false), (700, 280, true))
  screen = Screen { width, height }
  tab = open_road(:night)
  tab.resize(width, height)
  call_at(tab, if is_late { 30s } else { 9500ms })
  place_all(tab, 20_000)
  finish(tab)
  expect shows_headline(tab, screen) and tab.is_focused("Try again")
}

test "the eye test's result opens at its first answer" {
  set_time_limit(120s)
  (width, height) = each((320, 480), (480, 280), (844, 340))
  screen = Screen { width, height }
  tab = open_on(screen)
  remember_looks(tab, 24, small_too_far)
  cross_at(tab, 3s)
  tab.click("Take the eye test")
  for part in ["h2", ".answer"] {
    expect screen.shows(tab.bounding_box(css("[data-factor=size] {part}")))
  }
}

const slider = "Wind the replay"

fn shows_replay(tab: BrowserTab, screen: Screen) -> Bool {
  [slider, css("canvas")].all(part => screen.shows(tab.bounding_box(part)))
}

test "on a phone, the picture is in sight while the replay is wound, and the cursor follows" {
  set_time_limit(120s)
  (width, height) = each((390, 664), (320, 480), (667, 375))
  screen = Screen { width, height }
  tab = open_on(screen)
  cross_at(tab, 3500ms)
  tab.focus(slider)
  tab.type(slider, "5500")
  expect tab.attribute(slider, "aria-valuetext") == "5.5 s" and shows_replay(tab, screen)
  expect text_of(tab, ".roll-call p") == "0 waiting · 4 on the road · 2 across"

  // The axis runs for 44 s, from 4.5 s before the brood has lined up.
  (cursor, plot) = (tab.bounding_box(css(".cursor")), tab.bounding_box(css(".plot")))
  expect ((cursor.x - plot.x) / plot.width * 44.0 - 4.5).round_to(1) == 5.5
}

// The three rounds end in a short report, one with two guesses, and one with a brood held back.
test "on every screen, winding the replay shows the slider and the whole picture" {
  set_time_limit(240s)
  (level, call) = each((Level.morning, 30s), (Level.dawn, 5s), (Level.night, 9500ms))
  tab = open_road(level)
  call_at(tab, call)
  place_all(tab, 20_000)
  finish(tab)
  for screen in screens_for(level) + [Screen { width: 1200, height: 600 }] {
    tab.resize(screen.width, screen.height)
    tab.focus("Slow")

    // Where both show from the top of the page, the player is free to scroll down to the lanes.
    is_roomy = screen.width >= 1200 and screen.height >= 600
    if is_roomy { expect (screen, shows_replay(tab, screen)) == (screen, true) }
    for (start, time) in [("Start afresh", 4000), ("Slow", 5500)] {
      if is_roomy and start != "Slow" { continue }
      tab.focus(start)
      tab.focus(slider)
      tab.type(slider, "{time}")
      expect (screen, start, shows_replay(tab, screen)) == (screen, start, true)
    }

    expect (screen, out_of_sight(tab, screen, landmarks(level, 0))) == (screen, [])
  }
}

test "on a phone, a right click makes no call, and the report's answer leads to the roads' chart" {
  set_time_limit(120s)
  screen = Screen { width: 390, height: 700 }
  tab = open_game()
  tab.resize(screen.width, screen.height)
  watch(tab, 3s)
  for target in [css("canvas"), "Go!"] {
    tab.right_click(target)
    expect text_of(tab, ".prompt h2") == "Pick your moment"
  }

  wait(500ms)
  tab.press("space")
  finish(tab)
  expect text_of(tab, ".call") == "Your call, 3.5 s"
  heading = css(".roads-chart h2")
  expect not screen.shows(tab.bounding_box(heading))
  tab.click(css(".report button", text: "It's too soon to say."))
  expect screen.shows(tab.bounding_box(heading))
}
