// What a round earns.
import ./outcome { outcome_of }
import ./play { Play }
import ./span { Span }

const close_guess = 4000

pub table Star | label: Str {
  clean        | "A clean crossing"
  timing       | "In the middle half of an opening"
  eye          | "A guess within 4 meters"
}

pub fn stars_for(play: Play) -> List<Star> {
  spec is_clean = play.crossing is some(crossing) and play.round.is_safe(crossing.call)
  spec is_well_timed = play.crossing is some(crossing)
    and any opening in play.round.openings() { is_in_middle_half(opening, crossing.call) }
  claim result.has(:clean) == is_clean and result.has(:timing) == is_well_timed

  var stars = List<Star>()
  if outcome_of(play.crossing) is :clean(call, opening) {
    stars.push(:clean)
    if 4 * (call - opening.middle()).abs() <= opening.length() { stars.push(:timing) }
  }

  if play.guesses.any(guess => guess.error().abs() <= close_guess) { stars.push(:eye) }
  stars
}

spec fn is_in_middle_half(opening: Span, call: Int) -> Bool {
  off_center = (call - (opening.from + opening.to) / 2).abs()
  opening.has(call) and 4 * off_center <= opening.to - opening.from
}
