// The day's roads, to choose from.
import ../game
import ../rules/level { Level }

pub view Roads() {
  <nav aria-label="Roads">
    for level in Level.all {
      stars = game.stars_shown_on(level)
      <button
        aria-label="{level.hour}, {stars.with_noun("star", "stars")}"
        aria-pressed={level == game.play.level}
        on.click={game.choose(level)}
      >
        {level.hour}
        <small>"{"★".repeat(stars)}{"☆".repeat(3 - stars)}"</small>
      </button>
    }
  </nav>
}
