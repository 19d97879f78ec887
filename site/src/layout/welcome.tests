// However a welcome card is reached, it shows together with Slow, Sound and the picture.
import test_tabs { BrowserTab, css, wait }
import ../rules/level { Level }
import ../steps/playing { call_at, cross_at, finish, open_road, text_of }
import ../steps/screens {
  Screen, landmarks, layout_fault, open_on_phone, screens_for, shows_headline,
}

with test_tabs

fn welcome_fault(tab: BrowserTab, screen: Screen, level: Level) -> Text? {
  top_and_bottom = [(1.0, 1.0), (1.0, 659.0)]
  layout_fault(tab, screen, landmarks(level, 0) + top_and_bottom, buttons: [
    "Slow", "Sound", "Start",
  ])
}

test "on every road and screen, there's room for Slow, Sound, the picture and Start" {
  set_time_limit(240s)
  level = each(Level.all)

  // Each screen gets two roads, of which one has a touch screen.
  tab = open_road(level, has_touch: Int(level) % 2 == 1)
  for screen in screens_for(level) {
    tab.resize(screen.width, screen.height)
    expect (screen, welcome_fault(tab, screen, level)) == (screen, none)
  }
}

test "on a short screen, Next road shows Slow, Sound, the picture and Start" {
  set_time_limit(120s)
  (width, height) = each((844, 340), (480, 280))
  screen = Screen { width, height }
  tab = open_on_phone(screen)
  cross_at(tab, 3500ms)
  tab.click("Next road")
  expect text_of(tab, ".prompt h2") == "Mill Road 2 lanes"
  expect welcome_fault(tab, screen, :morning) is none
}

test "on a narrow screen, choosing Night shows Slow, Sound, the picture and Start" {
  screen = Screen { width: 360, height: 540 }
  tab = open_on_phone(screen)
  tab.click("Night, 0 stars")
  expect welcome_fault(tab, screen, :night) is none
}

// Every way from a report to a card that has a Start button.
type Way = next_road | other_road | same_road | afresh | reload | eye_test

// Takes that way, and returns the road that it leads to.
fn leave_report(tab: BrowserTab, way: Way) -> Level {
  match way {
    :next_road => tab.click("Next road")
    :other_road => tab.click("Morning, 0 stars")
    :same_road => tab.click(css("nav button", showing: "Dawn"))
    :afresh => for button in ["Start afresh", "Forget them"] { tab.click(button) }
    :reload => tab.reload()
    :eye_test => tab.click("Take the eye test")
  }

  wait(500ms)
  if way is :same_road | :afresh | :reload { :dawn } else { :morning }
}

test "however the page was scrolled, a report and the card after it open with all that's needed" {
  set_time_limit(240s)
  (width, height) = each((320, 553), (480, 280), (844, 340))
  way = each(Way.all)
  screen = Screen { width, height }
  tab = open_on_phone(screen)
  call_at(tab, 3s)
  tab.scroll_by(css("h1"), 0, 500)
  finish(tab)
  expect shows_headline(tab, screen) and tab.is_focused("Next road")
  tab.scroll_by(css(".report h2"), 0, 5000)
  wait(500ms)
  level = leave_report(tab, way)
  expect welcome_fault(tab, screen, level) is none and tab.is_focused("Start")
}

test "choosing the card that's already showing brings Slow and Sound back into sight" {
  screen = Screen { width: 480, height: 280 }
  tab = open_on_phone(screen)
  (button, level) = each(("Dawn, 0 stars", Level.dawn), ("Eye test", Level.morning))
  tab.click(button)
  tab.scroll_by(css("h1"), 0, 30)
  expect welcome_fault(tab, screen, level) == "Slow is off the screen"
  tab.click(button)
  expect welcome_fault(tab, screen, level) is none
}
