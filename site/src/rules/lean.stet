// What "consistently" means, on the roads and in the eye test alike. It's asked of some offsets,
// each of which says how much farther away a vehicle was put than the truth, or than its partner.

// An answer takes this many offsets, and is only an early sign until there are this many.
pub const enough_for_answer = 5
pub const enough_to_be_firm = 12

// An offset no larger than this leans neither way.
pub const slack = 1000

pub data Tally { count: Int, farther: Int, nearer: Int, mean: Int? }

pub fn Tally.new(offsets: [Int]) -> Tally {
  Tally {
    count: offsets.size,
    farther: offsets.count(offset => offset > slack),
    nearer: offsets.count(offset => offset < -slack),
    mean: mean(offsets),
  }
}

pub type Lean = too_few | farther | nearer | no_pattern

pub fn Tally.lean(self) -> Lean {
  if @count < enough_for_answer { return :too_few }
  if @is_consistent(@farther) { return :farther }
  if @is_consistent(@nearer) { :nearer } else { :no_pattern }
}

// "Consistently" means three times in four.
fn Tally.is_consistent(self, times: Int) -> Bool { 4 * times >= 3 * @count }

pub fn is_early(count: Int) -> Bool { enough_for_answer <= count < enough_to_be_firm }

pub fn mean(values: [Int]) -> Int? {
  if values.is_empty() { none } else { values.sum() / values.size }
}
