// The eye test that's being taken. It's saved apart from the journal, which it never touches.
import storage
import ./rules/eye_test { EyeTest, test_to_take }
import ./rules/look { Look, draw_looks }

const no_test: EyeTest? = none

live saved = storage.slot("eye_test", no_test)
pub live latest = @saved.value

// Whether the eye test is showing, in place of a road.
pub var is_open = false

// The look that's being shown, and how long it has run. `index` counts from 0.
pub data Viewing { index: Int, look: Look, now: Int = 0 }
pub var viewing: Viewing? = none

pub live query = if @viewing is some(shown) and shown.look.is_frozen_at(shown.now) {
  some(shown.look.query())
} else {
  none
}

pub live outcome = if @is_open and @viewing is none { @latest?.placings() } else { none }

pub fn open() { @is_open = true }

pub fn leave() {
  @is_open = false
  @viewing = none
}

// Carries on with an unfinished test, or else begins one.
pub fn begin(seed: Int) {
  looks = draw_looks(seed)
  @saved.change(it => it = test_to_take(it, looks))
  show_next_look()
}

fn show_next_look() {
  @viewing = none
  if @latest is some(taken) and taken.next_look() is some(look) {
    @viewing = Viewing { index: taken.answers.size, look }
  }
}

pub fn advance(elapsed: Size) {
  if @query is none and edit @viewing is some(shown) { shown.now += elapsed }
}

pub fn answer(distance: Int?) {
  if @query is none { return }
  shown = @viewing else return
  @saved.change(it => {
    if edit it is some(taken) { taken.answer(shown.index, shown.look, distance) }
  })

  show_next_look()
}

pub fn forget() { @saved.set(none) }
