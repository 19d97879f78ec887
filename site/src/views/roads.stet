// The day's roads, to choose from.
import ../game
import ../rules/level { Level }

pub view Roads() {
  <nav aria-label="Roads">
    for level in Level.all {
      <button aria-pressed={level == game.play.level} on.click={game.choose(level)}>
        {level.hour}
      </button>
    }
  </nav>
}
