import ./samples { sample_round }

fn heard_with_call_at(call: Int) -> List<Cue> {
  var play = Play(:dawn, sample_round()), heard = List<Cue>()
  play.start()
  while play.phase != :over {
    if play.now == call { play.call() }
    play.answer(none)
    since = play.now
    play.advance(100)
    heard += cues_since(play, since)
  }

  heard
}

expect heard_with_call_at(7000) == [:ready, :setting_off, :all_across]
expect heard_with_call_at(3000) == [:ready, :setting_off, :screech]
