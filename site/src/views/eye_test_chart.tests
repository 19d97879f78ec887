import test_tabs { BoundingBox, BrowserTab, css }
import ../rules/look { Look }
import ../steps/playing { text_of }
import ../steps/taking_eye_test { looks, show_result }

with test_tabs

// Each group has an error of its own, and the large, fast ones are skipped.
fn guess(look: Look) -> Int? {
  match (look.kind.build, look.pace) {
    (:small, :slow) => look.distance + 8000
    (:small, :fast) => look.distance - 5000
    (:large, :slow) => look.distance
    (:large, :fast) => none
  }
}

fn middle(box: BoundingBox) -> (F64, F64) { (box.x + box.width / 2.0, box.y + box.height / 2.0) }

fn shape_of(tab: BrowserTab, entry: Int) -> Text {
  tab.attribute(css("dl > :nth-child({entry}) path"), "d") else panic("it has a shape")
}

// Reads off the axes, in meters, the points that have the shape of this entry in the key.
fn points_like(tab: BrowserTab, entry: Int) -> List<(F64, F64)> {
  shape = shape_of(tab, entry)
  xs = tab.bounding_boxes(css(".truth")).map(box => middle(box).0)
  ys = tab.bounding_boxes(css(".guess")).map(box => middle(box).1)
  points = tab.bounding_boxes(css(".point:has([d='{shape}'])")).map(box => {
    (x, y) = middle(box)
    (10.0 + 20.0 * (x - xs[0]) / (xs[4] - xs[0]), 10.0 + 30.0 * (y - ys[0]) / (ys[3] - ys[0]))
  })

  points.map(((x, y)) => (x.round_to(1), y.round_to(1))).sorted_by(((x, _)) => x.to_int_clamped())
}

test "every guess is charted against the truth, in its group's own shape" {
  tab = show_result(look => guess(look))
  (width, height) = each((1280, 800), (390, 700), (320, 480))
  tab.resize(width, height)
  expect text_of(tab, ".truth") == "10 m | 15 m | 20 m | 25 m | 30 m"
  expect text_of(tab, ".guess") == "10 m | 20 m | 30 m | 40 m"
  distances = looks.filter(look => guess(look) is none).map(look => look.distance / 1000).sorted()
  for (entry, error) in [(1, 8), (2, -5), (3, 0)] {
    expect points_like(tab, entry) == distances.map(truth => (F64(truth), F64(truth + error)))
  }

  shapes = [1, 2, 3, 4].map(entry => shape_of(tab, entry))
  expect Set.of(shapes).size == 4
  expect tab.count(css(".point")) == 18 and not tab.overflows_horizontally(css("html"))
}

test "each group in the eye test's chart has its average error, unless it has no guesses" {
  tab = show_result(look => guess(look))
  expect tab.texts(css("dt, dd")) == [
    "Small and slow", "On average, 8.0 m too far.",
    "Small and fast", "On average, 5.0 m too near.",
    "Large and slow", "On average, spot on.",
    "Large and fast", "No guesses.",
  ]
}
