// A stretch of time or of road. It includes `from`, and stops just short of `to`.
pub data Span { from: Int, to: Int }

pub fn Span.has(self, point: Int) -> Bool { @from <= point < @to }

pub fn Span.length(self) -> Int { @to - @from }

pub fn Span.middle(self) -> Int { (@from + @to) / 2 }

pub fn Span.overlaps(self, other: Span) -> Bool { @from < other.to and other.from < @to }

// None is empty, and each ends before the later ones begin, without touching them.
pub spec fn are_apart_and_in_order(spans: [Span]) -> Bool {
  (every span in spans { span.from < span.to }) and every later in 0..spans.size {
    every earlier in 0..later { spans[earlier].to < spans[later].from }
  }
}

// What's left of the spans once `cut` has been taken out of them.
pub fn without(spans: [Span], cut: Span) -> List<Span> {
  claim every point: Int {
    (any span in result { span.has(point) })
      == ((any span in spans { span.has(point) }) and not cut.has(point))
  }

  claim if are_apart_and_in_order(spans) and cut.from < cut.to { are_apart_and_in_order(result) }

  var left = List<Span>()
  for span in spans {
    before = Span { from: span.from, to: min(span.to, cut.from) }
    after = Span { from: max(span.from, cut.to), to: span.to }
    if before.from < before.to { left.push(before) }
    if after.from < after.to { left.push(after) }
  }

  left
}
