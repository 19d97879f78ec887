// In the eye test, all that the player needs is in sight without scrolling.
import test_tabs { css }
import ../rules/level { Level }
import ../rules/samples { small_too_far }
import ../scene/camera { Point }
import ../steps/playing { cross_at, open_game, place }
import ../steps/screens {
  Screen, answer_buttons, faults_on, layout_fault, open_on_phone, question_landmarks, screens_for,
}
import ../steps/taking_eye_test { looks, remember_looks, wait_for_question }

with test_tabs

fn eye_test_landmarks() -> List<Point> { question_landmarks(:morning, 0) }

test "on every screen, the eye test's picture and controls show together" {
  set_time_limit(240s)
  screens = screens_for(each(Level.dawn, Level.morning, Level.noon))
  tab = open_game()

  // No question is longer than one about a sports car.
  index = looks.find_last_where(look => look.kind == :sports_car) else panic("every kind appears")
  remember_looks(tab, index, _ => none)
  tab.click("Eye test")
  expect faults_on(tab, screens, eye_test_landmarks(), ["Carry on"]) == []
  tab.click("Carry on")
  wait_for_question(looks[index])
  expect faults_on(tab, screens, eye_test_landmarks(), answer_buttons) == []
}

test "on a phone, each look shows with its controls, even after a result has been scrolled through" {
  set_time_limit(240s)
  (width, height, first) = each((390, 700, 0), (320, 480, 22), (480, 280, 22))
  (screen, points) = (Screen { width, height }, eye_test_landmarks())
  tab = open_game()
  tab.resize(width, height)
  remember_looks(tab, first, _ => 20_000)
  tab.click("Eye test")
  tab.click("Carry on")
  for look in looks[first..] {
    expect layout_fault(tab, screen, points, buttons: []) is none
    wait_for_question(look)
    expect layout_fault(tab, screen, points, buttons: answer_buttons) is none
    place(tab, 20_000)
  }

  expect not tab.overflows_horizontally(css("html"))
  tab.focus("Start afresh")
  tab.click("Test again")
  expect layout_fault(tab, screen, points, buttons: []) is none
  wait_for_question(looks[0])
  expect layout_fault(tab, screen, points, buttons: answer_buttons) is none
}

test "the eye test's result opens at its first answer" {
  set_time_limit(120s)
  (width, height) = each((320, 480), (480, 280), (844, 340))
  screen = Screen { width, height }
  tab = open_on_phone(screen)
  remember_looks(tab, 24, small_too_far)
  cross_at(tab, 3s)
  tab.click("Take the eye test")
  for part in ["h2", ".answer"] {
    expect screen.shows(tab.bounding_box(css("[data-factor=size] {part}")))
  }
}
