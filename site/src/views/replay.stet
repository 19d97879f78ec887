// The controls for looking back over a finished round.
import ../game
import ../rules/play { Play }
import ./axis { percent_along }
import ./ribbons { times }
import ./units { seconds }

pub fn watch_call(time: Int) {
  game.replay_call(time)
  Window.scroll_into_view("picture")
}

pub type SliderPlace = on_diagram | under_picture

// On a smaller screen, the picture and the top of the diagram may not both fit.
fn place_for_screen() -> SliderPlace {
  is_roomy = Window.matches_media("(width >= 1200px) and (height >= 600px)")
  if is_roomy { :on_diagram } else { :under_picture }
}

pub var slider_place = place_for_screen()

task follow_screen {
  loop {
    await Window.wait_for(["resize"])
    @slider_place = place_for_screen()
  }
}

// On the diagram, it lines up with the axis. Under the picture, it gives the time in words, and
// winding brings both fully into sight.
pub view Slider() {
  live now = game.shown.now
  live end = game.shown.end()

  fn wind(time: Int) {
    game.wind_to(time)
    if @slider_place == :under_picture {
      for id in ["slider", "picture"] { Window.scroll_into_view(id) }
    }
  }

  <div id="slider" class={@slider_place.name} style.--length="{percent_along(times, @end)}%">
    <input
      type="range"
      aria-label="Wind the replay"
      aria-valuetext={seconds(@now)}
      min={times.from}
      max={@end}
      step="100"
      value={@now}
      on.input={wind(value)}
    />
    if @slider_place == :under_picture { <span aria-hidden="true">{seconds(@now)}</span> }
  </div>
}

// Says so when the picture shows a call that the player didn't make.
pub view Caption(play: Play) {
  live call = game.shown.crossing?.call

  if @call is some(time) and @call != play.crossing?.call {
    <p class="caption">"If you had set off at {seconds(time)}…"</p>
  }
}
