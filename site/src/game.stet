// The round that's being played.
import router
import ./rules/level { Level }
import ./rules/play { Play }
import ./rules/traffic { make_round }

pub var play = new_play(:dawn)

// With "?seed=7" in the address, each road always has the same traffic.
fn new_play(level: Level) -> Play {
  seed = router.query("seed")?.to_int() else Random.below(1_000_000_000)
  Play(level, make_round(level, seed))
}

pub fn start() { @play.start() }

pub fn choose(level: Level) { @play = new_play(level) }

pub fn try_again() {
  choose(@play.level)
  start()
}

pub fn call() { @play.call() }

pub fn advance(elapsed: Size) {
  if @play.is_running() { @play.advance(elapsed) }
}
