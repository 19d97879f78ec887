// The round that's being played.
import router
import ./journal
import ./rules/cues { cues_since }
import ./rules/guess { road_query }
import ./rules/level { Level }
import ./rules/look { test_road }
import ./rules/play { Play }
import ./rules/traffic { make_round }
import ./sitting
import ./slow
import ./sound

pub var play = new_play(:dawn)

// The brood waits for as long as the eye test shows.
tested claim if sitting.is_open { @play.phase == :ready and @replay is none }

// A round keeps the pace that it began with, or a hidden vehicle would seem to change speed.
var began_slow = false
live is_in_round = @play.phase is :watching | :guessing | :crossing
pub live is_change_waiting = @is_in_round and slow.is_on != @began_slow

// The eye test is never slowed, so that one result compares with the next.
pub live is_slowed = if @is_in_round { @began_slow } else { slow.is_on and not sitting.is_open }

pub live query = if sitting.is_open {
  sitting.query
} else {
  @play.to_place.first().map(vehicle => road_query(vehicle, @play.level.hedge()))
}

// Where the player has put the vehicle that's being asked about, if they've moved it.
pub var marker: Int? = none

// A finished round can be looked at again. That leaves `play`, and so the result, as it was.
var replay: Play? = none
pub live shown = @replay else @play

// Stars are saved as they're earned, but showing them before the report would give the result away.
var stars_before_call = 0

pub fn stars_shown_on(level: Level) -> Int {
  is_in_suspense = level == @play.level and @play.phase is :guessing | :crossing
  if is_in_suspense { @stars_before_call } else { journal.best_on(level) }
}

// With "?seed=7" in the address, each road always has the same traffic, and a new test the same
// looks.
fn new_seed() -> Int {
  router.query("seed")?.to_int() else Random.below(1_000_000_000)
}

fn new_play(level: Level) -> Play { Play(level, make_round(level, new_seed())) }

pub fn start() {
  sound.wake()
  @began_slow = slow.is_on
  @play.start()
}

pub fn choose(level: Level) {
  @play = new_play(level)
  @replay = none
  @marker = none
  sitting.leave()
}

// The test is taken beside a round that never starts, so the brood waits throughout.
pub fn choose_eye_test() {
  choose(test_road)
  sitting.open()
}

pub fn begin_eye_test() { sitting.begin(new_seed()) }

pub fn try_again() {
  choose(@play.level)
  start()
}

pub fn call() {
  if sitting.is_open or not @play.can_call() { return }
  @stars_before_call = journal.best_on(@play.level)
  @play.call()
  journal.record(@play, [])
}

pub fn move_marker(distance: Int) {
  room = @query?.room else return
  @marker = distance.clamp(room.from, room.to)
}

pub fn confirm_guess() {
  if @marker is not none { answer(@marker) }
}

pub fn skip_guess() { answer(none) }

fn answer(distance: Int?) {
  @marker = none
  if sitting.is_open { return sitting.answer(distance) }
  recorded = @play.guesses.size
  @play.answer(distance)
  journal.record(@play, @play.guesses[recorded..])
}

pub fn replay_call(time: Int) { @replay = @play.rerun(time) }

pub fn wind_to(time: Int) { @replay = @shown.still_at(time) }

pub fn advance(elapsed: Size) {
  sitting.advance(elapsed)
  if not @shown.is_running() { return }
  since = @shown.now
  if edit @replay is some(replay) { replay.advance(elapsed) } else { @play.advance(elapsed) }
  for cue in cues_since(@shown, since) { sound.play(cue) }
}
