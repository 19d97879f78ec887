import test_tabs { BrowserTab, css }
import ../rules/samples { small_too_far }
import ../steps/playing { is_pressed, move_marker, open_game, text_of }
import ../steps/taking_eye_test {
  looks, remember_looks, show_result, start_test, take_looks, wait_for_question,
}

with test_tabs

// The answer about size and the line under it, and then the same about speed.
fn findings(tab: BrowserTab) -> List<Text> { tab.texts(css("[data-factor] p")) }

fn small(count: Str, average: Str) -> Text {
  "You put the small one over 1 m farther away in {count} pairs. On average, {average}."
}

fn fast(count: Str, average: Str) -> Text {
  "You put the fast one over 1 m farther away in {count} pairs. On average, {average}."
}

const level = "there was no difference"
const no_pattern = "Not consistently."
const too_soon = "It's too soon to say."
const no_pairs = "There are no pairs to compare."

test "putting all 24 vehicles at 20 m shows no bias" {
  set_time_limit(240s)
  tab = start_test()
  take_looks(tab, 0, 24, _ => 20_000)
  expect tab.texts(css("h2"))
    == ["Do small vehicles seem farther away to you?", "Do fast vehicles seem farther away to you?"]
  expect findings(tab) == [no_pattern, small("0 of 12", level), no_pattern, fast("0 of 12", level)]
  expect text_of(tab, ".miss").starts_with("Your average miss was")
  expect not tab.screen().contains("Last time")
}

test "one eye test finds a habit about size, and the next a habit about speed" {
  set_time_limit(240s)
  tab = start_test()
  take_looks(tab, 0, 24, look => small_too_far(look))
  expect findings(tab)
    == ["Yes.", small("12 of 12", "you put it 5.0 m farther"), no_pattern, fast("0 of 12", level)]
  expect text_of(tab, ".miss") == "Your average miss was 2.5 m."
  tab.click("Test again")
  take_looks(tab, 0, 24, look => look.distance + if look.pace == :fast { -3000 } else { 1000 })
  for _ in 0..2 {
    expect findings(tab) == [
      no_pattern,
      small("0 of 12", level),
      "No, they seem nearer.",
      fast("0 of 12", "you put it 4.0 m nearer"),
    ]
    expect text_of(tab, ".miss") == "Your average miss was 2.0 m. Last time it was 2.5 m."
    tab.reload()
    tab.click("Eye test")
  }
}

test "nine pairs in twelve make a yes, and eight don't" {
  (count, words, average) = each((9, "Yes.", "1.8"), (8, no_pattern, "1.7"))
  chosen = looks.filter(look => look.kind.build == :small)[..count]
  tab = show_result(look => {
    if look.kind.build == :large { return 20_000 }
    if chosen.has(look) { 22_000 } else { 21_000 }
  })

  expect findings(tab)[..2] == [words, small("{count} of 12", "you put it {average} m farther")]
}

test "skipping one look makes both answers early signs" {
  tab = show_result(look => if look == looks[7] { none } else { small_too_far(look) })
  expect findings(tab) == [
    "Yes. It's only an early sign.",
    small("11 of 11", "you put it 5.0 m farther"),
    "Not consistently. It's only an early sign.",
    fast("0 of 11", level),
  ]
}

test "skipping the large vehicles leaves only the pairs for speed" {
  tab = show_result(look => if look.kind.build == :large { none } else { small_too_far(look) })
  expect findings(tab)
    == [too_soon, no_pairs, "Not consistently. It's only an early sign.", fast("0 of 6", level)]
}

test "skipping every look leaves no averages" {
  tab = show_result(_ => none)
  expect findings(tab) == [too_soon, no_pairs, too_soon, no_pairs]
  expect not tab.screen().lower_ascii().contains("average")
}

test "no press that answers the last look goes on to throw the result away" {
  set_time_limit(120s)
  (width, height) = each((1280, 800), (390, 700))
  tab = open_game()
  tab.resize(width, height)
  remember_looks(tab, 23, _ => 20_000)
  tab.click("Eye test")
  tab.click("Carry on")
  wait_for_question(looks[23])
  move_marker(tab, 20_000)
  if each(true, false) { tab.double_click("It's there") }
  for key in ["enter", "enter", "space"] { tab.press(key) }
  expect findings(tab).size == 4
}

test "one pair is too few to say, and starting afresh from its result leaves Sound alone" {
  set_time_limit(240s)
  expect [looks[0], looks[11]].map(
    look => (look.vehicle().name(), Int(look.distance), look.pace.name)
  ) == [("blue sports car", 25_000, "slow"), ("yellow van", 25_000, "slow")]
  tab = start_test()
  take_looks(tab, 0, 24, look => {
    if look == looks[0] { 23_000 } else if look == looks[11] { 20_000 } else { none }
  })

  expect findings(tab) == [
    too_soon,
    "You put the small one over 1 m farther away in 1 of 1 pair. On average, you put it 3.0 m farther.",
    too_soon,
    no_pairs,
  ]
  expect text_of(tab, ".miss") == "Your average miss was 3.5 m."
  for button in ["Sound", "Start afresh", "Forget them"] { tab.click(button) }
  expect text_of(tab, ".prompt h2") == "Dewdrop Lane 2 lanes" and tab.is_focused("Start")
  expect not is_pressed(tab, "Sound")
}
