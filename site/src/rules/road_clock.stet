// The road's own time, which Slow runs at half the pace of real time.

// It counts half milliseconds, so that a frame of 17 ms loses nothing to rounding.
pub type RoadClock { halves: Int = 0 }
  claim @halves >= 0

pub fn RoadClock.new() -> RoadClock { RoadClock {} }

pub fn RoadClock.now(self) -> Int { @halves / 2 }

// Lets `real` milliseconds pass, and returns how many that is on the road.
pub fn RoadClock.tick(edit self, real: Size, is_slow: Bool) -> Size {
  claim @now() == old @now() + result
  claim if is_slow { real - 1 <= 2 * result <= real + 1 } else { result == real }

  // Whenever Slow is pressed, the picture never runs back, or jumps ahead of real time.
  claim 0 <= result <= real

  before = @now()
  @halves += if is_slow { real } else { 2 * real }
  @now() - before
}

// Rounding never adds up, since two frames leave the clock just as one long frame would.
pub proof fn no_time_is_lost(clock: RoadClock, first: Size, second: Size, is_slow: Bool) {
  require Size.of(first + second) is not none

  claim after(after(clock, first, is_slow), second, is_slow)
    == after(clock, first + second, is_slow)
}

fn after(take clock: RoadClock, real: Size, is_slow: Bool) -> RoadClock {
  _ = clock.tick(real, is_slow)
  clock
}
