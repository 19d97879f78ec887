import ./samples { sample_round }

fn stars_at(call: Int, guess: Int?) -> List<Star> {
  var play = Play(:dawn, sample_round())
  play.start()
  play.advance(4500 + call)
  play.call()
  play.answer(guess)
  stars_for(play)
}

// The opening runs from 6,100 to 8,921, and the scooter is 40 m away at 8,000.
expect stars_at(6700, none) == [:clean]
expect stars_at(8000, 44_000) == [:clean, :timing, :eye]
expect stars_at(8000, 35_999) == [:clean, :timing]
expect stars_at(8300, none) == [:clean]
expect stars_at(9000, 30_000) == [:eye]
