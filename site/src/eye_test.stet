// The eye test that's being taken. It's saved apart from the journal, which it never touches.
import storage
import ./rules/eye_test { EyeTest, test_to_take }
import ./rules/look { Look, draw_looks }

const no_test: EyeTest? = none

live saved = storage.slot("eye_test", no_test)
pub live latest = @saved.value

// A look that's being shown, and how long it has run. `index` counts from 0.
pub data Viewing { index: Int, look: Look, now: Int = 0 }

// Carries on with an unfinished test, or else begins one.
pub fn begin(seed: Int) {
  looks = draw_looks(seed)
  @saved.change(it => it = test_to_take(it, looks))
}

// The first look that has no answer. It's none once the test is over.
pub fn next_viewing() -> Viewing? {
  taken = try @latest
  Viewing { index: taken.answers.size, look: try taken.next_look() }
}

pub fn answer(viewing: Viewing, distance: Int?) {
  @saved.change(it => {
    if edit it is some(taken) { taken.answer(viewing.index, viewing.look, distance) }
  })
}

pub fn forget() { @saved.set(none) }
