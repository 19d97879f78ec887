// These read the canvas back, and compare it with what the rules say is there.
import math
import test_tabs { BrowserTab, TestColor, wait }
import ../rules/brood { Duck }
import ../rules/road { lane_middle }
import ../rules/sight { view_limit }
import ../rules/traffic { make_round }
import ../rules/vehicle { Kind, Paint, Vehicle }
import ../steps/pixels { color_at }
import ../steps/playing { cross_at, open_road, skip_questions, watch }
import ./camera { Point, project, to_meters }

with test_tabs

// What a person would call a color. It's none for the road, for leaves, and for anything dark.
fn name_of(color: TestColor) -> Paint? {
  (r, g, b) = (F64(color.r), F64(color.g), F64(color.b))
  (brightest, dimmest) = (max(r, max(g, b)), min(r, min(g, b)))
  if brightest < 150.0 { return none }
  if brightest - dimmest < 32.0 { return :white }
  hue = ((3.0).sqrt() * (g - b)).atan2(2.0 * r - g - b) * 360.0 / math.tau
  match hue.to_int_clamped().floor_mod(360) {
    0..=17 | 350..=359 => :red
    18..=35 => :orange
    36..=65 => :yellow
    195..=230 => :blue
    245..=285 => :purple
    295..=349 => :pink
    else => none
  }
}

// A spot of bare paint, so many meters back from the nose and up from the road.
table roof_of(kind: Kind) -> Point {
  :scooter    => (1.3, 1.9)
  :mini       => (2.3, 1.55)
  :sports_car => (2.6, 1.2)
  :van        => (3.8, 2.3)
  :truck      => (5.5, 3.1)
  :bus        => (5.0, 3.0)
}

fn roof_at(vehicle: Vehicle, time: Int) -> Point {
  (back, up) = roof_of(vehicle.kind)
  project(to_meters(vehicle.distance_at(time)) + back, to_meters(lane_middle(vehicle.lane)), up: up)
}

fn shows(tab: BrowserTab, vehicle: Vehicle, time: Int) -> Bool {
  name_of(color_at(tab, roof_at(vehicle, time))) == vehicle.paint
}

test "in every lane, each vehicle is painted in its own color before the hedge and after it" {
  set_time_limit(120s)
  level = each(Level.dawn, Level.noon, Level.night)
  due = make_round(level, 1).traffic.filter(vehicle => vehicle.arrival < 29_000)
  expect Set.of(due.map(vehicle => vehicle.lane)).size == level.far_lane + 1
  tab = open_road(level)
  tab.click("Start")
  var coming = List<Vehicle>(), passing = List<Vehicle>()
  for time in -4250..30_000 by 250 {
    wait(250ms)
    for vehicle in due {
      (nose, hidden) = (vehicle.distance_at(time), level.hedge().hiding_places(vehicle))
      is_coming = hidden.to < nose < view_limit(vehicle.lane) - vehicle.kind.length
      frames = coming.count(seen => seen == vehicle)
      if is_coming and frames < 4 and shows(tab, vehicle, time) { coming.push(vehicle) }
      if -10_000 < nose < 0 and not passing.has(vehicle) and shows(tab, vehicle, time) {
        passing.push(vehicle)
      }
    }
  }

  // Four frames make a second.
  expect due.filter(vehicle => coming.count(seen => seen == vehicle) < 4) == []
  expect due.filter(vehicle => not passing.has(vehicle)) == []
}

// Looks at each duck's head, which is the part that the next in the file doesn't cover.
fn missing_ducks(tab: BrowserTab, play: Play) -> List<Duck> {
  all: List<Duck> = [0, 1, 2, 3, 4, 5, 6]
  all.filter(duck => {
    pose = pose_of(play, duck)
    (x, y) = pose.place
    height = if pose.gait == :swimming { 8.0 } else { 19.0 }
    if duck == 0 {
      return name_of(color_at(tab, (x + 12.0, y - height - 6.0))) != :white
    }

    name_of(color_at(tab, (x + 4.0, y - 0.55 * (height + 16.0)))) != :yellow
  })
}

// At night, nothing else on their way is as bright as they are.
test "the mother and all six ducklings are painted at the curb, in each lane and on the pond" {
  set_time_limit(120s)
  tab = open_road(:night)
  var play = Play(:night, make_round(:night, 1)).rerun(5000)
  play.advance(5000 - play.now)
  watch(tab, 5s)
  expect missing_ducks(tab, play) == []
  tab.press("space")
  wait(250ms)
  expect tab.is_visible("No idea") and missing_ducks(tab, play) == []
  skip_questions(tab)
  while play.phase != :over {
    wait(250ms)
    play.advance(250)
    expect (play.now, missing_ducks(tab, play)) == (play.now, [])
  }
}

test "every duck can be seen while a mini screeches to a halt beyond their path" {
  set_time_limit(120s)
  tab = open_road(:night)
  cross_at(tab, 2500ms)
  play = Play(:night, make_round(:night, 1)).rerun(2500)
  for time in [4500, 5000] {
    tab.type("Wind the replay", "{time}")
    wait(250ms)
    expect (time, missing_ducks(tab, play.still_at(time))) == (time, [])
  }
}

test "a still and a replay paint their own moment, and show what was behind the hedge" {
  set_time_limit(120s)
  round = make_round(:night, 1)
  bus = round.traffic.first_where(vehicle => vehicle.kind == :bus) else panic("seed 1 has a bus")
  tab = open_road(:night)
  cross_at(tab, 5s)
  tab.type("Wind the replay", "7000")
  wait(250ms)
  expect missing_ducks(tab, Play(:night, round).rerun(5000).still_at(7000)) == []
  expect shows(tab, bus, 7000)

  // This sets off at 13,147, and starts 2.5 s before that.
  tab.click("Watch the opening from 12.7 s to 13.6 s")
  wait(4500ms)
  expect missing_ducks(tab, Play(:night, round).rerun(13_147).still_at(15_147)) == []
}
