// A report opens at its headline, and the replay's slider shows together with the picture.
import test_tabs { BrowserTab, css, wait }
import ../rules/level { Level }
import ../steps/playing {
  call_at, cross_at, cross_late_and_guess, finish, open_game, open_road, place_all, text_of, watch,
}
import ../steps/screens {
  Screen, landmarks, open_on_phone, out_of_sight, screens_for, shows_headline,
}

with test_tabs

test "on a phone, a report opens at its headline, and Space or Enter presses its main button" {
  set_time_limit(120s)
  (width, height, key) = each((375, 553, "space"), (667, 375, "enter"), (320, 480, "space"))
  screen = Screen { width, height }
  tab = open_on_phone(screen)
  cross_late_and_guess(tab)
  expect text_of(tab, ".report h2, .report [role=status]")
    .starts_with("Screech! Quack! | The pink van had to brake.")
  expect shows_headline(tab, screen)
  tab.press(key)
  expect tab.is_visible("Watch the road…")
}

test "the longest report, and the one when time runs out, open at their headlines" {
  set_time_limit(240s)
  (width, height, is_late) = each((320, 480, false), (480, 280, false), (700, 280, true))
  screen = Screen { width, height }
  tab = open_road(:night)
  tab.resize(width, height)
  call_at(tab, if is_late { 30s } else { 9500ms })
  place_all(tab, 20_000)
  finish(tab)
  expect shows_headline(tab, screen) and tab.is_focused("Try again")
}

test "on a phone, a right click makes no call, and the report's answer leads to the roads' chart" {
  set_time_limit(120s)
  screen = Screen { width: 390, height: 700 }
  tab = open_game()
  tab.resize(screen.width, screen.height)
  watch(tab, 3s)
  for target in [css("canvas"), "Go!"] {
    tab.right_click(target)
    expect text_of(tab, ".prompt h2") == "Pick your moment"
  }

  wait(500ms)
  tab.press("space")
  finish(tab)
  expect text_of(tab, ".call") == "Your call, 3.5 s"
  heading = css(".roads-chart h2")
  expect not screen.shows(tab.bounding_box(heading))
  tab.click(css(".report button", text: "It's too soon to say."))
  expect screen.shows(tab.bounding_box(heading))
}

const slider = "Wind the replay"

fn shows_replay(tab: BrowserTab, screen: Screen) -> Bool {
  [slider, css("canvas")].all(part => screen.shows(tab.bounding_box(part)))
}

test "on a phone, the picture is in sight while the replay is wound, and the cursor follows" {
  set_time_limit(120s)
  (width, height) = each((390, 664), (320, 480), (667, 375))
  screen = Screen { width, height }
  tab = open_on_phone(screen)
  cross_at(tab, 3500ms)
  tab.focus(slider)
  tab.type(slider, "5500")
  expect tab.attribute(slider, "aria-valuetext") == "5.5 s" and shows_replay(tab, screen)
  expect text_of(tab, ".roll-call p") == "0 waiting · 4 on the road · 2 across"

  // The axis runs for 44 s, from 4.5 s before the brood has lined up.
  (cursor, plot) = (tab.bounding_box(css(".cursor")), tab.bounding_box(css(".plot")))
  expect ((cursor.x - plot.x) / plot.width * 44.0 - 4.5).round_to(1) == 5.5
}

// The three rounds end in a short report, one with two guesses, and one with a brood held back.
test "on every screen, winding the replay shows the slider and the whole picture" {
  set_time_limit(240s)
  (level, call) = each((Level.morning, 30s), (Level.dawn, 5s), (Level.night, 9500ms))
  tab = open_road(level)
  call_at(tab, call)
  place_all(tab, 20_000)
  finish(tab)
  for screen in screens_for(level) + [Screen { width: 1200, height: 600 }] {
    tab.resize(screen.width, screen.height)
    tab.focus("Slow")

    // Where both show from the top of the page, the player is free to scroll down to the lanes.
    is_roomy = screen.width >= 1200 and screen.height >= 600
    if is_roomy { expect (screen, shows_replay(tab, screen)) == (screen, true) }
    for (start, time) in [("Start afresh", 4000), ("Slow", 5500)] {
      if is_roomy and start != "Slow" { continue }
      tab.focus(start)
      tab.focus(slider)
      tab.type(slider, "{time}")
      expect (screen, start, shows_replay(tab, screen)) == (screen, start, true)
    }

    expect (screen, out_of_sight(tab, screen, landmarks(level, 0))) == (screen, [])
  }
}

test "four tall lanes don't come between the picture and the slider that winds it" {
  tab = open_road(:night)
  tab.resize(1280, 800)
  cross_at(tab, 5s)
  bar = tab.bounding_box(slider)
  expect bar.y + bar.height - tab.bounding_box(css("canvas")).y < 700.0
}

test "the replay's one slider moves to suit the window, and stays where it was wound to" {
  set_time_limit(120s)
  tab = open_game()
  tab.resize(1280, 800)
  cross_at(tab, 3500ms)
  tab.type(slider, "5500")
  for (width, height, home) in [
    (1199, 800, ".frame"), (1200, 600, ".plot"), (1200, 599, ".frame"),
  ] {
    tab.resize(width, height)
    wait(250ms)
    expect tab.count(css("[type=range]")) == 1 and tab.count(css("{home} [type=range]")) == 1
    (bar, picture) = (tab.bounding_box(slider), tab.bounding_box(css("canvas")))
    expect bar.y >= picture.y + picture.height
    expect tab.attribute(slider, "aria-valuetext") == "5.5 s"
    expect text_of(tab, ".roll-call p") == "0 waiting · 4 on the road · 2 across"
  }
}
