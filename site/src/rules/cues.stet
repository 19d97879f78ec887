// The moments in a round that make a noise. Traffic is silent until it brakes, so it can't be
// judged by ear.
import ./play { Play }

pub type Cue = ready | setting_off | screech | all_across

// What's to be heard after `since`, up to the play's own time.
pub fn cues_since(play: Play, since: Int) -> List<Cue> {
  var moments: List<(Int, Cue)> = [(0, :ready)]
  if play.crossing is some(crossing) {
    moments.push((crossing.departure + 1, :setting_off))
    if crossing.is_clean() { moments.push((crossing.finish(), :all_across)) }
    for vehicle in play.round.traffic {
      if crossing.brakes_at(vehicle) is some(time) { moments.push((time + 1, :screech)) }
    }
  }

  moments.filter(((time, _)) => since < time <= play.now).map(((_, cue)) => cue)
}
