// The mother and her ducklings, who cross in single file and all at the same pace.
import ./road { Lane, lane_width }
import ./span { Span }

pub const duckling_names: List<Text> = ["Pip", "Dot", "Moss", "Bean", "Nettle", "Puddle"]
pub const duckling_count = 6

// A place in the file. The mother is 0, and her ducklings follow.
pub type Duck = Int where 0 <= it <= duckling_count
pub const mother: Duck = 0
pub const ducklings: List<Duck> = [1, 2, 3, 4, 5, 6]

const pace = 5
const curb_gap = 1500
const spacing = 800

// How long a duck goes on daydreaming after the mother has set off.
pub type Delay = Int where 0 <= it <= 1500

// Nobody sets off before the duck in front, so the last in the file is the last off the road.
pub data Brood { delays: List<Delay> }
  where delays.size == duckling_count + 1 and delays[0] == 0 and is_in_order(delays)

fn is_in_order(delays: [Delay]) -> Bool {
  require delays.size == duckling_count + 1

  delays[1] <= delays[2] <= delays[3] <= delays[4] <= delays[5] <= delays[6]
}

fn waiting_place(duck: Duck) -> Int { -curb_gap - duck * spacing }

// How far across a duck is, `elapsed` after the mother set off.
pub fn Brood.across(self, duck: Duck, elapsed: Int) -> Int {
  waiting_place(duck) + pace * max(0, elapsed - @delays[duck])
}

// How long after the mother sets off a duck gets to a point on the road, or beyond it.
pub fn Brood.time_to(self, duck: Duck, across: Int) -> Int {
  @delays[duck] + (across - waiting_place(duck)) / pace
}

// From the mother's first step into a lane until the last duckling is out of it.
pub fn Brood.time_in(self, lane: Lane, departure: Int = 0) -> Span {
  Span {
    from: departure + @time_to(mother, lane * lane_width),
    to: departure + @time_to(duckling_count, (lane + 1) * lane_width),
  }
}

pub proof fn time_in_covers_every_duck(brood: Brood, duck: Duck, lane: Lane, elapsed: Int) {
  claim if lane * lane_width <= brood.across(duck, elapsed) < (lane + 1) * lane_width {
    brood.time_in(lane).has(elapsed)
  }
}

pub type Place = waiting | on_road | across

pub fn Brood.place(self, duck: Duck, far_lane: Lane, elapsed: Int) -> Place {
  claim (result == :waiting) == (@across(duck, elapsed) < 0)
  claim (result == :across) == (@across(duck, elapsed) >= (far_lane + 1) * lane_width)

  across = @across(duck, elapsed)
  if across < 0 { return :waiting }
  if across < (far_lane + 1) * lane_width { :on_road } else { :across }
}

pub data RollCall { waiting: Int, on_road: Int, across: Int }

pub fn Brood.roll_call(self, far_lane: Lane, elapsed: Int) -> RollCall {
  // Every duckling is accounted for, none leaves early, and none is left behind.
  claim result.waiting + result.on_road + result.across == duckling_count
  claim if elapsed <= 0 { result.waiting == duckling_count }
  claim if elapsed >= @time_in(far_lane).to { result.across == duckling_count }

  // Each is counted where it is. They keep their order, so the first are across and the last wait.
  claim every duck in 1..=duckling_count {
    (duck <= result.across) == (@place(duck, far_lane, elapsed) == :across)
      and (duck > duckling_count - result.waiting) == (@place(duck, far_lane, elapsed) == :waiting)
  }

  places = ducklings.map(duck => @place(duck, far_lane, elapsed))
  RollCall {
    waiting: places.count(place => place == :waiting),
    on_road: places.count(place => place == :on_road),
    across: places.count(place => place == :across),
  }
}
