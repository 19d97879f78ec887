// These read the canvas back during a look, and place its vehicle by the picture.
import test_tabs { BrowserTab, TestColor, css, wait }
import ../rules/look { Look }
import ../rules/vehicle { Kind }
import ../scene/camera { Point, project }
import ../steps/pixels { canvas_scale, color_at, shows_van }
import ../steps/playing { move_marker, open_game }
import ../steps/taking_eye_test { remember_new_test, wait_for_question }

with test_tabs

const van = Look { kind: :van, paint: :pink, pace: :slow, distance: 20_000, start: 8000 }

// Carries on with a saved test whose looks are these, over and over.
fn watch_looks(looks: [Look]) -> BrowserTab {
  tab = open_game()
  remember_new_test(tab, List.filled_by(24, index => looks[index % looks.size]))
  tab.click("Eye test")
  tab.click("Carry on")
  tab
}

// Of these places for the van's nose, the ones where it shows.
fn van_among(tab: BrowserTab, noses: [F64]) -> List<F64> {
  noses.filter(nose => shows_van(tab, nose))
}

test "a look's vehicle drives in at its speed, and its marker starts at 8 m or at 37 m" {
  set_time_limit(120s)
  (look, noses) =
    each((van, [71.0, 64.0]), (Look { ..van, pace: :fast, start: 37_000 }, [63.0, 52.0]))
  tab = watch_looks([look])
  wait(250ms)
  expect van_among(tab, [60.0, 65.0, 70.0, 75.0]) == []
  wait(2250ms)
  for nose in noses {
    expect van_among(tab, [nose - 5.5, nose, nose + 5.5]) == [nose]
    wait(1s)
  }

  wait_for_question(look)
  expect van_among(tab, [8.0, 20.0, 37.0]) == [F64(look.start / 1000)]
}

// The spots that would show a van at 12 m or at 30 m, or mark its nose on the road.
fn telling_colors(tab: BrowserTab) -> List<TestColor> {
  points: List<Point> = [12.0, 30.0].flat_map(nose => [
    project(nose + 3.8, 1.5, up: 2.3),
    project(nose + 3.0, 0.5, up: 1),
    project(nose, 0.3),
  ])
  points.map(point => color_at(tab, point))
}

// What shows just before time freezes, at the question, with the marker moved, and just after.
fn all_that_shows(look: Look) -> List<(Text, List<TestColor>)> {
  tab = watch_looks([look])
  var shown = List<(Text, List<TestColor>)>()
  wait(Duration.from_ms(200 + (85_000 - look.distance) / 7))
  expect not tab.is_visible("No idea")
  shown.push((tab.screen(), telling_colors(tab)))
  wait(750ms)
  shown.push((tab.screen(), telling_colors(tab)))
  move_marker(tab, 20_000)
  wait(250ms)
  shown.push((tab.screen(), telling_colors(tab)))
  tab.click("It's there")
  wait(250ms)
  shown.push((tab.screen(), telling_colors(tab)))
  tab.close()
  shown
}

test "nothing in the eye test shows where a hidden vehicle is, or was" {
  set_time_limit(120s)
  near = all_that_shows(Look { ..van, distance: 12_000 })
  expect near == all_that_shows(Look { ..van, distance: 30_000 })

  // The hedge is as solid after an answer as it was before.
  expect near[3].1 == near[0].1 and near[1].1 != near[0].1
}

test "the same gesture puts every kind of vehicle in the same place" {
  set_time_limit(120s)
  looks = Kind.all.map(kind => Look { ..van, kind, pace: :fast })
  tab = watch_looks(looks)
  scale = canvas_scale(tab)
  for look in looks {
    wait_for_question(look)
    var places = List<Text>()
    for distance in [70.0, 20.0, 0.0] {
      tab.finger_down(css("canvas"), project(distance, 1.5).0 * scale, 200)
      tab.finger_up()
      places.push(tab.attribute("Your guess", "aria-valuetext") else "")
    }

    tab.press("home")
    places.push(tab.attribute("Your guess", "aria-valuetext") else "")
    expect places == [38, 20, 7, 38].map(meters => "{meters} m from the ducks")
    tab.click("It's there")
  }

  expect tab.stored(:local, "eye_test")?.contains("[38000,38000,38000,38000,38000,38000]") == true
}
