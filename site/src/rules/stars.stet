// What a round earns.
import ./outcome { outcome_of }
import ./play { Play }

const close_guess = 4000

pub table Star | label: Str {
  clean        | "A clean crossing"
  timing       | "In the middle half of an opening"
  eye          | "A guess within 4 meters"
}

pub fn stars_for(play: Play) -> List<Star> {
  var stars = List<Star>()
  if outcome_of(play.crossing) is :clean(call, opening) {
    stars.push(:clean)
    if 4 * (call - opening.middle()).abs() <= opening.length() { stars.push(:timing) }
  }

  if play.guesses.any(guess => guess.error().abs() <= close_guess) { stars.push(:eye) }
  stars
}
