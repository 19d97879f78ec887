import test_tabs { BrowserTab, css, wait }
import ../rules/level { Level }
import ../steps/playing { cross_at, cross_late_and_guess, open_game, open_road, text_of, watch }

with test_tabs

// Reads a place on the screen off the axis, as a person would.
fn seconds_at(tab: BrowserTab, x: F64) -> F64 {
  ticks = tab.bounding_boxes(css(".axis span")).map(box => box.x + box.width / 2.0)
  (30.0 * (x - ticks[0]) / (ticks[6] - ticks[0])).round_to(1)
}

fn extents(tab: BrowserTab, selector: Str) -> List<(F64, F64)> {
  tab.bounding_boxes(css(selector))
    .map(box => (seconds_at(tab, box.x), seconds_at(tab, box.x + box.width)))
}

test "every opening is shown, but only once the round is over" {
  tab = open_game()
  watch(tab, 29s)
  expect tab.count(css(".diagram")) == 0
  wait(2s)
  expect extents(tab, ".opening") == [(2.4, 4.6), (9.7, 11.6), (17.6, 19.0), (24.7, 26.4)]
  expect text_of(tab, ".opening") == "2.2 s | 1.9 s | 1.4 s | 1.8 s"
  expect extents(tab, "[data-lane='1'] .room")[0] == (3.1, 8.7)
  expect tab.count(css("[data-lane='0'] polygon")) == 7
    and tab.count(css("[data-lane='1'] polygon")) == 6
  expect tab.count(css(".brood, .call, .braked")) == 0
}

test "the call, the brood, the guess and the braking are where they happened" {
  tab = open_game()
  cross_at(tab, 5s, guesses: [44_000])
  expect extents(tab, ".call") == [(5.0, 5.0)] and text_of(tab, ".call") == "Your call, 5.0 s"
  expect tab.attribute(css("[data-lane='0'] .brood"), "x") == "5.3"
  expect tab.attribute(css("[data-lane='1'] .brood"), "x") == "5.9"
  expect tab.attribute(css("[data-lane='1'] .brood"), "width") == "1.76"
  expect tab.attribute(css("[data-lane='1'] .guess"), "y1") == "-44"
  expect tab.attribute(css("[data-lane='0'] .hedge"), "y") == "-44"
  expect tab.count(css("[data-paint=pink] .braked")) == 1
    and tab.count(css("[data-lane='1'] .braked")) == 0
}

test "a brood that was held back is drawn from when the van had passed" {
  tab = open_game()
  cross_at(tab, 7s)
  expect tab.attribute(css("[data-lane='0'] .brood"), "x") == "7.712"
}

test "an opening that the time limit cuts short doesn't read as no time at all" {
  tab = open_game()
  tab.visit("/?seed=130")
  wait(1s)
  watch(tab, 31s)

  // The last one begins at 29,991.
  expect text_of(tab, ".opening") == "2.2 s | 1.5 s | 1.4 s | 1.6 s | 0.009 s"
  expect tab.name_of(css(".opening:last-child")) == "Watch the opening at 30.0 s"
}

// What shows once Enter has been pressed on anything that unfolds.
fn unfolded_text(tab: BrowserTab) -> Text {
  for summary in tab.texts(css("summary")) { tab.press_in(css("summary", text: summary), "enter") }
  text_of(tab, ".diagram")
}

test "a vehicle's speed can be found without a mouse" {
  tab = open_game()
  cross_at(tab, 5s)
  expect unfolded_text(tab).contains("pink van, at 8 m/s")
}

test "all that resting the mouse would tell is also written out, by lane" {
  level = each(Level.dawn, Level.night)
  tab = open_road(level)
  tab.resize(390, 700)
  cross_at(tab, 5s)
  text = unfolded_text(tab)
  var hints = 0
  for lane in 0..=level.far_lane {
    ribbons = "[data-lane='{lane}'] g[data-paint]"
    titles = List.filled_by(
      tab.count(css(ribbons)),
      index => tab.name_of(css("{ribbons}:nth-of-type({index + 1})")),
    )
    expect titles.filter(title => not text.contains(title)) == []
    expect tab.texts(css("[data-lane='{lane}'] li")).sorted() == titles.sorted()
    hints += titles.size
  }

  // Nothing else on the page has a hint.
  expect hints == 13 and tab.count(css("main [title], main :has(> title)")) == hints
  expect not tab.overflows_horizontally(css("html"))
}

// Reads the two ends of a mark off its strip's own scale, the lower first.
fn meters_spanned(tab: BrowserTab, lane: Lane, mark: Str) -> (F64, F64) {
  [zero, _, eighty] = tab.bounding_boxes(css("[data-lane='{lane}'] .distance"))
      .map(box => box.y + box.height / 2.0)
    else panic("a strip has three distances")
  box = tab.bounding_box(css("[data-lane='{lane}'] {mark}"))
  scale = 80.0 / (zero - eighty)
  (((zero - box.y - box.height) * scale).round_to(1), ((zero - box.y) * scale).round_to(1))
}

test "a line on the diagram joins each guess to the truth, and a bar marks that end" {
  set_time_limit(120s)
  (width, height) = each((1280, 800), (390, 700))
  tab = open_game()
  tab.resize(width, height)
  cross_late_and_guess(tab)
  expect [1, 0].map(lane => meters_spanned(tab, lane, ".miss")) == [(30.0, 38.2), (14.5, 20.0)]
  expect [1, 0].map(lane => meters_spanned(tab, lane, ".truth")) == [(37.7, 38.7), (14.0, 15.0)]
  expect [1, 0].map(lane => meters_spanned(tab, lane, ".guess")) == [(30.0, 30.0), (20.0, 20.0)]
  expect extents(tab, ".miss") == [(5.0, 5.0), (5.0, 5.0)]
}

test "each of the diagram's lanes can show a miss of 5 m, and no line crosses an opening's label" {
  set_time_limit(120s)
  (level, width) = each((Level.dawn, 1280), (Level.dawn, 320), (Level.night, 390))
  tab = open_road(level)
  tab.resize(width, 700)
  cross_at(tab, 5s)
  expect tab.bounding_boxes(css(".strip")).all(strip => strip.height * 5.0 / 100.0 > 9.0)
  for time in [2400, 3500, 5000, 5400] {
    tab.type("Wind the replay", "{time}")
    labels = tab.bounding_boxes(css(".opening span"))
    lines = tab.bounding_boxes(css(".call, .cursor"))

    // The lines begin below the labels, so that holds wherever they are.
    expect labels.size >= 4
      and labels.all(label => lines.all(line => label.y + label.height <= line.y))
  }
}
