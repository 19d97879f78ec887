// These read the canvas back, to see that the hedge hides what the rules say that it does.
import test_tabs { BrowserTab, TestColor, wait }
import ../rules/road { lane_middle }
import ../rules/traffic { make_round }
import ../steps/pixels { color_at }
import ../steps/playing { open_game, open_road, place, skip_questions, watch }

with test_tabs

fn is_leafy(tab: BrowserTab, point: Point) -> Bool {
  color = color_at(tab, point)
  color.g > color.r and color.g > color.b
}

test "each road's hedge begins and ends where its rules say" {
  set_time_limit(120s)
  tab = open_game()
  for level in Level.all {
    tab.click("{level.hour}, 0 stars")
    wait(250ms)
    for lane in 0..=level.far_lane {
      (stretch, across) = (level.hedge().stretch(lane), to_meters(lane_middle(lane)))

      // Its leaves overhang by a little at each end.
      distances = [stretch.from - 2500, stretch.from, stretch.to, stretch.to + 4000]
      leaves = distances.map(distance => is_leafy(tab, project(to_meters(distance), across)))
      expect (level, lane, leaves) == (level, lane, [false, true, true, false])
    }
  }
}

// For each vehicle that the rules call hidden, its middle, and the spot by its nose that's marked
// to show the truth about a guess.
fn hidden_points(level: Level, time: Int) -> List<(Point, Point)> {
  hidden =
    make_round(level, 1).traffic.filter(vehicle => level.hedge().time_hidden(vehicle).has(time))
  hidden.map(vehicle => {
    (nose, across) = (to_meters(vehicle.distance_at(time)), to_meters(lane_middle(vehicle.lane)))
    (project(nose + to_meters(vehicle.kind.length / 2), across, up: 1), project(nose, across - 1.2))
  })
}

// The points' colors just before a call, at its first question, at its second, and after both.
fn colors_around_call(level: Level, call: Int, points: [Point]) -> List<List<TestColor>> {
  tab = open_road(level)
  watch(tab, Duration.from_ms(call))
  watching = points.map(point => color_at(tab, point))
  tab.press("space")
  wait(250ms)
  first_question = points.map(point => color_at(tab, point))
  place(tab, 40_000)
  wait(250ms)
  expect tab.is_visible("No idea")
  second_question = points.map(point => color_at(tab, point))
  skip_questions(tab)
  wait(250ms)
  revealed = points.map(point => color_at(tab, point))
  tab.close()
  [watching, first_question, second_question, revealed]
}

// Both calls ask about the same two vehicles, which have moved several meters between them.
test "the picture doesn't show where hidden vehicles are until the last guess is in" {
  set_time_limit(120s)
  (level, call, later_call) = each((Level.dawn, 5000, 5750), (Level.night, 5000, 6500))
  hidden = hidden_points(level, call) + hidden_points(level, later_call)
  expect hidden.size == 4
  points = hidden.map(((middle, _)) => middle) + hidden.map(((_, mark)) => mark)
  one = colors_around_call(level, call, points)
  other = colors_around_call(level, later_call, points)
  expect one[..3] == other[..3]
  for index in 0..hidden.size { expect one[3][index] != other[3][index] }
}

test "the hedge of a two-lane road is tall enough to hide a truck in the far lane" {
  tab = open_game()
  for distance in 15..=45 by 5 {
    color = color_at(tab, project(F64(distance), 5.6, up: 3.1))
    expect color.r < 140 and color.g > color.r + 20
  }
}

// The field behind is green too, so a point is known to be hedge by its changing as that thins.
test "the hedge of a four-lane road is tall enough to hide a truck in the far lane" {
  set_time_limit(120s)
  roofs = [17.0, 30.0, 45.0, 60.0, 70.0].map(distance => project(distance, 11.6, up: 3.1))
  colors = colors_around_call(:night, 5000, roofs)
  for index in 0..roofs.size { expect colors[0][index] != colors[3][index] }
}
