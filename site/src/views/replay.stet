// The controls for looking back over a finished round.
import ../game
import ../rules/play { Play }
import ./axis { percent_along }
import ./ribbons { times }
import ./units { seconds }

pub fn watch_call(time: Int) {
  game.replay_call(time)
  Window.scroll_into_view("picture")
}

// On a smaller screen, the picture and the top of the diagram may not both fit.
const roomy_screen = "(width >= 1200px) and (height >= 600px)"
var is_roomy = Window.matches_media(roomy_screen)

task follow_screen {
  loop {
    await Window.wait_for(["resize"])
    @is_roomy = Window.matches_media(roomy_screen)
  }
}

// The diagram's cursor, and if there's room, the slider, which then lines up with the axis.
pub view Scrubber() {
  if @is_roomy {
    <div class="scrubber" style.width="{percent_along(times, game.shown.end())}%"><Slider/></div>
  }
  <div class="cursor" style.left="{percent_along(times, game.shown.now)}%"></div>
}

// Otherwise the slider goes under the picture, and winding brings both fully into sight.
pub view Winder() {
  if not @is_roomy {
    <div
      id="winder"
      class="winder"
      on.input={for id in ["winder", "picture"] { Window.scroll_into_view(id) }}
    >
      <Slider/>
      <span aria-hidden="true">{seconds(game.shown.now)}</span>
    </div>
  }
}

view Slider() {
  live now = game.shown.now

  <input
    type="range"
    aria-label="Wind the replay"
    aria-valuetext={seconds(@now)}
    min={times.from}
    max={game.shown.end()}
    step="100"
    value={@now}
    on.input={game.wind_to(value)}
  />
}

// Says so when the picture shows a call that the player didn't make.
pub view Caption(play: Play) {
  live call = game.shown.crossing?.call

  if @call is some(time) and @call != play.crossing?.call {
    <p class="caption">"If you had set off at {seconds(time)}…"</p>
  }
}
