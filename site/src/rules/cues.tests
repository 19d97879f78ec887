import ./road_clock { RoadClock }
import ./samples { sample_round }

fn heard_with_call_at(call: Int) -> List<Cue> {
  var play = Play(:dawn, sample_round()), heard = List<Cue>()
  play.start()
  while play.phase != :over {
    if play.now == call { play.call() }
    play.answer(none)
    since = play.now
    play.advance(100)
    heard += cues_since(play, since)
  }

  heard
}

expect heard_with_call_at(7000) == [:ready, :setting_off, :all_across]
expect heard_with_call_at(3000) == [:ready, :setting_off, :screech]

// Each sound of a round that's called at `call`, and the real time from Start at which it comes.
fn sounds_by_real_time(call: Int, is_slow: Bool) -> List<(Int, Cue)> {
  var play = Play(:dawn, sample_round()), clock = RoadClock(), real = 0, heard = List<(Int, Cue)>()
  play.start()
  while play.phase != :over {
    if play.now == call { play.call() }
    play.answer(none)
    since = play.now
    real += 1
    play.advance(clock.tick(1, is_slow))
    heard += cues_since(play, since).map(cue => (real, cue))
  }

  heard
}

test "with Slow on, each sound comes once, and twice as long after Start" {
  call = each(3000, 7000)
  usual = sounds_by_real_time(call, false)
  expect usual.size == 3 and usual[0] == (4500, Cue.ready)
  expect sounds_by_real_time(call, true) == usual.map(((real, cue)) => (2 * real, cue))
}
