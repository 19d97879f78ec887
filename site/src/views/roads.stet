// The day's roads, and the eye test, to choose from.
import icons { Icon }
import ../game
import ../rules/level { Level }
import ../scroll

pub view Roads() {
  <nav aria-label="Roads" data-takes-no-focus on.click={scroll.to_top()}>
    for level in Level.all {
      stars = game.stars_shown_on(level)
      <button
        aria-label="{level.hour}, {stars.with_noun("star", "stars")}"
        aria-pressed={game.chosen_road == level}
        on.click={game.choose(level)}
      >
        {level.hour}
        <small>"{"★".repeat(stars)}{"☆".repeat(3 - stars)}"</small>
      </button>
    }
    <button aria-pressed={game.chosen_road is none} on.click={game.choose_eye_test()}>
      "Eye test"
      <small><Icon name={icons.eye}/></small>
    </button>
  </nav>
}
