// Steps that the page tests share.
//
// They play seed 1 at dawn, where the brood is in the near lane from 300 to 2,060 ms after it sets
// off, and in the far one from 900 to 2,660. The first two openings run from 2,403 to 4,603, and
// from 9,667 to 11,581. These are the vehicles between them:
//
//   pink van            near lane    8 m/s   due at 6,812
//   orange mini         far lane    10 m/s   due at 8,819
//   purple sports car   near lane   12 m/s   due at 9,500
import test_tabs { BrowserTab, TestColor, becomes_true, css, open_blank_tab, wait }
import ./rules/level { Level }
import ./scene/camera { Point, scene_width }

// A touch screen gets larger buttons and text.
pub fn open_game(has_touch: Bool = false) -> BrowserTab {
  tab = open_blank_tab()
  if has_touch { tab.add_touch_screen() }
  tab.set_frame_rate(4)
  tab.visit("/?seed=1")
  wait(1s)
  tab
}

pub fn open_road(level: Level, has_touch: Bool = false) -> BrowserTab {
  tab = open_game(has_touch: has_touch)
  tab.click(css("nav button", showing: level.hour))
  wait(1s)
  tab
}

// Starts the round, and waits until this long after the brood has lined up.
pub fn watch(tab: BrowserTab, time: Duration) {
  tab.click("Start")
  wait(4500ms + time)
}

pub fn finish(tab: BrowserTab) {
  skip_questions(tab)
  expect becomes_true(12s, () => tab.is_visible("Try again"))
}

pub fn skip_questions(tab: BrowserTab) {
  while tab.is_visible("No idea") { tab.click("No idea") }
}

pub fn cross_at(tab: BrowserTab, time: Duration) {
  watch(tab, time)
  tab.press("space")
  finish(tab)
}

pub fn text_of(tab: BrowserTab, selector: Str) -> Text { tab.texts(css(selector)).join(" | ") }

pub fn color_at(tab: BrowserTab, point: Point) -> TestColor {
  scale = tab.bounding_box(css("canvas")).width / scene_width
  tab.color_at(css("canvas"), point.0 * scale, point.1 * scale)
}
