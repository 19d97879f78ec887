// The day's six roads. As it wears on, the hedges grow, the gaps shrink and the ducklings dawdle.
import ./road { Lane }
import ./sight { Hedge }

// `opening` is how long the best opening lasts, and `straggle` is how late the last duckling is.
pub table Level | title: Str | hour: Str | far_lane: Lane | hedge_reach: Int | opening: Int
    | straggle: Int {
  dawn    | "Dewdrop Lane" | "Dawn"    | 1 | 44_000 | 2200 | 200
  morning | "Mill Road"    | "Morning" | 1 | 48_000 | 1800 | 450
  noon    | "Market Way"   | "Noon"    | 2 | 48_000 | 1600 | 550
  teatime | "Orchard Hill" | "Teatime" | 2 | 51_000 | 1300 | 750
  sunset  | "The Turnpike" | "Sunset"  | 3 | 52_000 | 1200 | 850
  night   | "Home Stretch" | "Night"   | 3 | 56_000 | 1000 | 1000
}

pub fn Level.hedge(self) -> Hedge { Hedge { reach: @hedge_reach } }

pub fn Level.next(self) -> Level? { Level.all.get(Int(self) + 1) }
