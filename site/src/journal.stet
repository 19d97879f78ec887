// What's kept in the browser from one visit to the next.
import json { Json }
import storage
import ./rules/level { Level }
import ./rules/play { Play }
import ./rules/stars { stars_for }

type StarCount = Int where 0 <= it <= 3

// `stars` has the best round on each road, by its level's name.
data Journal { stars: Map<Text, StarCount> = Map() }
Journal is Json

live saved = storage.slot("journal", Journal {})

pub fn best_on(level: Level) -> Int { @saved.value.stars.get(level.name) else 0 }

pub fn record(play: Play) {
  (road, stars) = (play.level.name, stars_for(play).size)
  @saved.change(it => { it.stars[road] = max(stars, it.stars.get(road) else 0) })
}
