// What's kept in the browser from one visit to the next.
import json { Json }
import storage
import ./rules/bias { Judgment, judge }
import ./rules/guess { Guess }
import ./rules/level { Level }
import ./rules/play { Play }
import ./rules/stars { stars_for }

// Older guesses are dropped, so that a habit that's been mended stops showing.
const guesses_kept = 40

type StarCount = Int where 0 <= it <= 3

// `stars` has the best round on each road, by its level's name.
data Journal { stars: Map<Text, StarCount> = Map(), judgments: List<Judgment> = [] }
Journal is Json

live saved = storage.slot("journal", Journal {})
pub live judgments = @saved.value.judgments

pub fn best_on(level: Level) -> Int { @saved.value.stars.get(level.name) else 0 }

// Keeps the stars that a play has earned so far, and adds the guesses that have just been made.
pub fn record(play: Play, new_guesses: [Guess]) {
  (road, stars) = (play.level.name, stars_for(play).size)
  latest = new_guesses.map(guess => judge(guess, play.level.hedge()))
  @saved.change(it => {
    it.stars[road] = max(stars, it.stars.get(road) else 0)
    it.judgments.extend(latest)
    it.judgments.remove_range(0, max(0, it.judgments.size - guesses_kept))
  })
}

pub fn forget() { @saved.set(Journal {}) }
