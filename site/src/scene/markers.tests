// These read the canvas back, to see that a guess is painted where it's recorded.
//
// At the call, the orange mini is 38.2 m away in the far lane, and the pink van is 14.5 m away in
// the near one. The player puts them at 30 m and 20 m.
import test_tabs { BrowserTab, css, wait }
import ../steps/pixels { canvas_scale, color_at }
import ../steps/playing { call_at, finish, move_marker, open_game }
import ./camera { Point }

with test_tabs

// These are in meters. `across` is the middle of its lane.
table Subject | length: F64 | across: F64 | half_width: F64 {
  mini        | 3.6         | 4.5         | 0.8
  van         | 6.0         | 1.5         | 1.0
}

// The road and the hedge have no more red than green, and pink has more blue than orange has.
fn subject_at(tab: BrowserTab, point: Point) -> Subject? {
  color = color_at(tab, point)
  if color.r < color.g + 10 { return none }
  if color.b < color.g { :mini } else { :van }
}

// A vehicle's outline ends at the far corner of its nose, and at the near corner of its tail.
fn ends_at(tab: BrowserTab, subject: Subject, distance: F64, side: F64) -> Bool {
  across = subject.across + side * subject.half_width
  subject_at(tab, project(distance + 0.3 * side, across, up: 0.8)) == subject
    and subject_at(tab, project(distance - 0.3 * side, across, up: 0.8)) != subject
}

fn has_nose_at(tab: BrowserTab, subject: Subject, distance: F64) -> Bool {
  ends_at(tab, subject, distance, 1)
}

fn has_tail_at(tab: BrowserTab, subject: Subject, distance: F64) -> Bool {
  ends_at(tab, subject, distance, -1)
}

// The finger is on an upright phone, whose picture is cropped.
type Control = slider | finger

fn call_with(control: Control) -> BrowserTab {
  tab = open_game()
  if control == :finger { tab.resize(390, 700, pixel_ratio: 3) }
  call_at(tab, 5s)
  tab
}

fn put(tab: BrowserTab, control: Control, subject: Subject, nose: Int) {
  match control {
    :slider => move_marker(tab, 1000 * nose)
    :finger => {
      scale = canvas_scale(tab)
      (x, y) = project(F64(nose) + subject.length / 2.0, subject.across)
      tab.finger_down(css("canvas"), 100, y * scale)
      tab.finger_move(css("canvas"), x * scale, y * scale)
      tab.finger_up()
    }
  }

  wait(250ms)
}

fn expect_both_recorded(tab: BrowserTab) {
  finish(tab)
  expect tab.texts(css(".guesses li")) == [
    "You put the orange mini 8.2 m nearer than it was.",
    "You put the pink van 5.5 m farther away than it was.",
  ]
}

test "the marker is painted with its nose at the distance that's recorded" {
  set_time_limit(120s)
  control = each(Control.all)
  tab = call_with(control)
  put(tab, control, :mini, 30)
  expect has_nose_at(tab, :mini, 30) and has_tail_at(tab, :mini, 33.6)
  tab.click("It's there")
  put(tab, control, :van, 20)
  expect has_nose_at(tab, :van, 20) and has_tail_at(tab, :van, 26)
  tab.click("It's there")
  expect_both_recorded(tab)
}

fn has_line_at(tab: BrowserTab, subject: Subject, distance: F64) -> Bool {
  color = color_at(tab, project(distance, subject.across - 1.2))
  min(color.r, min(color.g, color.b)) > 190
}

test "a guess is shown where the player put it, with a line from there to the truth" {
  set_time_limit(120s)
  tab = call_with(:slider)
  for (subject, nose) in [(Subject.mini, 30), (Subject.van, 20)] {
    put(tab, :slider, subject, nose)
    tab.click("It's there")
  }

  // The van's label covers the far corner of the mini's nose, so this looks at the near one.
  wait(250ms)
  expect subject_at(tab, project(30.3, 3.7, up: 0.8)) == :mini and has_tail_at(tab, :mini, 33.6)
  expect [29.3, 30.0, 34.0, 38.2, 38.9].filter(at => has_line_at(tab, :mini, at))
    == [30.0, 34.0, 38.2]

  // The faint van's nose is lost against the real one.
  expect has_tail_at(tab, :van, 26)
  expect [13.8, 14.5, 17.0, 20.0, 20.7].filter(at => has_line_at(tab, :van, at))
    == [14.5, 17.0, 20.0]
  expect_both_recorded(tab)
}

test "a guess that nothing overlaps is shown from its nose to its tail" {
  set_time_limit(120s)
  (placed, nose) = each((Subject.mini, 30), (Subject.van, 33))
  tab = call_with(:slider)
  for subject in Subject.all {
    if subject == placed { put(tab, :slider, subject, nose) }
    tab.click(if subject == placed { "It's there" } else { "No idea" })
  }

  wait(250ms)
  expect has_nose_at(tab, placed, F64(nose)) and has_tail_at(tab, placed, F64(nose) + placed.length)
}
