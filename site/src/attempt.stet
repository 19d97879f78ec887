// A try at a road: its round, and all that the page keeps beside it.
import ./journal
import ./rules/cues { cues_since }
import ./rules/guess { Query, road_query }
import ./rules/level { Level }
import ./rules/play { Play }
import ./rules/traffic { make_round }
import ./slow
import ./sound

// A finished round can be looked at again as `replay`. That leaves `play`, and so the result, as it
// was.
pub type Attempt {
  pub readonly play: Play,
  replay: Play? = none,
  began_slow: Bool = false,
  stars_before_call: Int = 0,
}

pub fn Attempt.new(level: Level, seed: Int) -> Attempt {
  Attempt { play: Play(level, make_round(level, seed)) }
}

pub fn Attempt.shown(self) -> read Play {
  if @replay is some(replay) { replay } else { @play }
}

pub fn Attempt.query(self) -> Query? {
  @play.to_place.first().map(vehicle => road_query(vehicle, @play.level.hedge()))
}

// A round keeps the pace that it began with, or a hidden vehicle would seem to change speed.
pub fn Attempt.is_slowed(self, is_slow_on: Bool) -> Bool {
  if @play.phase is :watching | :guessing | :crossing { @began_slow } else { is_slow_on }
}

// Stars are saved as they're earned, but showing them before the report would give the result away.
pub fn Attempt.stars_in_suspense(self) -> Int? {
  if @play.phase is :guessing | :crossing { @stars_before_call } else { none }
}

pub fn Attempt.start(edit self) {
  sound.wake()
  @began_slow = slow.is_on
  @play.start()
}

pub fn Attempt.call(edit self) {
  if not @play.can_call() { return }
  @stars_before_call = journal.best_on(@play.level)
  @play.call()
  journal.record(@play, [])
}

pub fn Attempt.answer(edit self, distance: Int?) {
  recorded = @play.guesses.size
  @play.answer(distance)
  journal.record(@play, @play.guesses[recorded..])
}

pub fn Attempt.replay_call(edit self, time: Int) { @replay = @play.rerun(time) }

pub fn Attempt.wind_to(edit self, time: Int) { @replay = @shown().still_at(time) }

pub fn Attempt.advance(edit self, elapsed: Size) {
  since = @shown().now
  if edit @replay is some(replay) { replay.advance(elapsed) } else { @play.advance(elapsed) }
  for cue in cues_since(@shown(), since) { sound.play(cue) }
}
