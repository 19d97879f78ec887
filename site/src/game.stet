// What's showing, and who takes each press and each frame.
import router
import ./attempt { Attempt }
import ./eye_test { Viewing }
import ./journal
import ./rules/guess { Query }
import ./rules/level { Level }
import ./rules/look { waiting_brood }
import ./rules/pairs { Placing }
import ./rules/play { Play }
import ./scene/roadway { Sighting, look_sightings, sightings }
import ./slow

// The player is on a road or in the eye test, and choosing one drops the other. The eye test has no
// viewing before its first look or after its last.
pub type Activity = road(Attempt) | eye_test(Viewing?)

pub var activity = Activity.road(Attempt(:dawn, new_seed()))

// With "?seed=7" in the address, each road always has the same traffic, and a new test the same
// looks.
fn new_seed() -> Int {
  router.query("seed")?.to_int() else Random.below(1_000_000_000)
}

// Every card that the page can show, a road's and then the eye test's. `index` counts from 0.
pub type Card =
  | welcome
  | lookout
  | question(Query)
  | under_way
  | report(Play)
  | eye_test_welcome
  | look(index: Int)
  | look_question(index: Int, query: Query)
  | eye_test_result(List<Placing>)

pub live card: Card = match @activity {
  :road(attempt) => match attempt.play.phase {
    :ready => :welcome
    :watching => :lookout
    :guessing => :question(attempt.query() else panic("time is frozen only for a question"))
    :crossing => :under_way
    :over | :still => :report(attempt.play)
  }
  :eye_test(some(viewing)) if viewing.look.is_frozen_at(viewing.now) =>
    :look_question(viewing.index, viewing.look.query())
  :eye_test(some(viewing)) => :look(viewing.index)
  :eye_test(none) => match eye_test.latest?.placings() {
    some(placings) => :eye_test_result(placings)
    none => :eye_test_welcome
  }
}

pub live query: Query? = match @card {
  :question(asked) | :look_question(_, asked) => asked
  else => none
}

// Where the player has put the vehicle that's being asked about, if they've moved it.
pub var marker: Int? = none

// The picture and the roll call are drawn from this. It changes with each frame, so a view that
// needs only the road reads `level`.
pub live shown: Play = match @activity {
  :road(attempt) => attempt.shown()
  :eye_test(_) => waiting_brood
}

pub live level = @shown.level

// The brood waits for as long as the eye test shows.
tested claim if @activity is :eye_test(_) { @shown.phase == :ready }

pub fn traffic(clock: Int) -> List<Sighting> {
  match @activity {
    :eye_test(some(viewing)) => look_sightings(viewing.look, viewing.now)
    :eye_test(none) | :road(_) => sightings(@shown, clock)
  }
}

// The eye test is never slowed, so that one result compares with the next.
pub live is_slowed = @activity is :road(attempt) and attempt.is_slowed(slow.is_on)
pub live is_change_waiting = @chosen_road is not none and @is_slowed != slow.is_on

// It's none in the eye test.
pub live chosen_road: Level? = if @activity is :road(attempt) { attempt.play.level } else { none }

live stars_in_suspense = if @activity is :road(attempt) {
  attempt.stars_in_suspense()
} else {
  none
}

pub fn stars_shown_on(level: Level) -> Int {
  if level == @chosen_road and @stars_in_suspense is some(stars) { return stars }
  journal.best_on(level)
}

// These are taken by a road and the eye test alike.

pub fn choose(level: Level) { switch_to(:road(Attempt(level, new_seed()))) }

pub fn choose_eye_test() { switch_to(:eye_test(none)) }

pub fn begin_eye_test() {
  eye_test.begin(new_seed())
  switch_to(:eye_test(eye_test.next_viewing()))
}

fn switch_to(next: Activity) {
  @activity = next
  @marker = none
}

pub fn advance(elapsed: Size) {
  if @shown.is_running() and edit @activity is :road(attempt) { attempt.advance(elapsed) }
  if @card is :look(_) and edit @activity is :eye_test(some(viewing)) { viewing.now += elapsed }
}

pub fn move_marker(distance: Int) {
  room = @query?.room else return
  @marker = distance.clamp(room.from, room.to)
}

pub fn confirm_guess() {
  if @marker is not none { answer(@marker) }
}

pub fn skip_guess() { answer(none) }

fn answer(distance: Int?) {
  if @query is none { return }
  @marker = none
  match @activity {
    :road(_) => on_road(attempt => attempt.answer(distance))
    :eye_test(some(viewing)) => {
      eye_test.answer(viewing, distance)
      switch_to(:eye_test(eye_test.next_viewing()))
    }
    :eye_test(none) => {}
  }
}

// These are taken only by a road, and do nothing in the eye test.

pub fn start() { on_road(attempt => attempt.start()) }

pub fn call() { on_road(attempt => attempt.call()) }

pub fn replay_call(time: Int) { on_road(attempt => attempt.replay_call(time)) }

pub fn wind_to(time: Int) { on_road(attempt => attempt.wind_to(time)) }

pub fn try_again() {
  road = @chosen_road else return
  choose(road)
  start()
}

// It works on a copy, since app.stet's claim about saving reads `activity` while `change` runs.
fn on_road(change: fn(edit Attempt)) {
  :road(current) = @activity else return
  var attempt = current
  change(edit attempt)
  @activity = :road(attempt)
}
