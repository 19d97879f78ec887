// The controls for looking back over a finished round.
import ../game
import ./ribbons { percent_along, times }
import ./units { seconds }

pub fn watch_call(time: Int) {
  game.replay_call(time)
  Window.scroll_into_view("picture")
}

// A slider that lines up with the diagram's axis, and a cursor that follows it.
pub view Scrubber() {
  live now = game.shown.now
  live end = game.shown.end()

  <div class="scrubber" style.width="{percent_along(times, @end)}%">
    <input
      type="range"
      aria-label="Wind the replay"
      aria-valuetext={seconds(@now)}
      min={times.from}
      max={@end}
      step="100"
      value={@now}
      on.input={game.wind_to(value)}
    />
  </div>
  <div class="cursor" style.left="{percent_along(times, @now)}%"></div>
}

// Says so when the picture shows a call that the player didn't make.
pub view Caption() {
  live call = game.shown.crossing?.call

  if @call is some(time) and @call != game.play.crossing?.call {
    <p class="caption">"If you had set off at {seconds(time)}…"</p>
  }
}
