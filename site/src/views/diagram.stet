// The diagram of time against distance, with a strip for each lane.
import ../game
import ../rules/play { Play }
import ../rules/road { Lane }
import ../rules/round { time_limit }
import ../rules/span { Span }
import ../rules/vehicle { Vehicle }
import ./axis { percent_along }
import ./replay { Slider, watch_call }
import ./ribbons { braked_ribbon, distances, steady_ribbon, times, x_of, y_of }
import ./units { seconds }

pub view Diagram(play: Play) {
  <section class="note diagram">
    <header>
      <h2>"Time against distance"</h2>
      <Legend/>
    </header>
    <div class="plot">
      if replay.slider_place == :on_diagram { <Slider/> }
      <Cursor/>
      <Openings play={play}/>
      for lane in reverse 0..=play.round.far_lane { <Strip play={play} lane={lane}/> }
      <div class="axis" aria-hidden="true">
        for time in 0..=time_limit by 5000 {
          <span style.left="{percent_along(times, time)}%">"{time / 1000} s"</span>
        }
      </div>
      if play.crossing is some(crossing) {
        <div class="call" style.left="{percent_along(times, crossing.call)}%">
          <span>"Your call, {seconds(crossing.call)}"</span>
        </div>
      }
    </div>
    <p class="muted">
      "Each ribbon is a vehicle coming down to the ducks' path. A steeper one is faster, and a "
      "thicker one is longer. An opening is when the gaps in all the lanes line up. "
      "Press one to watch the brood take it."
    </p>
    <Speeds play={play}/>
  </section>
}

// The moment that the picture shows.
view Cursor() {
  <div class="cursor" style.left="{percent_along(times, game.shown.now)}%"></div>
}

view Legend() {
  <ul class="legend">
    <li style.--key="var(--safe)">"Safe opening"</li>
    <li style.--key="var(--room)">"Gap that fits the brood"</li>
    <li style.--key="var(--duckling)">"Your brood"</li>
    <li style.--key="var(--hidden)">"Behind the hedge"</li>
    <li class="round" style.--key="var(--foreground)">"Your guess"</li>
    <li class="stroke" style.--key="var(--miss)">"From there to the truth"</li>
  </ul>
}

view Openings(play: Play) {
  <div class="openings">
    <h3>"Set off"</h3>
    for opening in play.round.openings() key opening.from {
      <button
        class="opening plain"
        aria-label="Watch the opening {time_of(opening)}"
        on.click={watch_call(opening.middle())}
        style.left="{percent_along(times, opening.from)}%"
        style.width="{percent_along(times, times.from + opening.length())}%"
      >
        <span>{seconds(opening.length())}</span>
      </button>
    }
  </div>
}

fn time_of(opening: Span) -> Text {
  (from, to) = (seconds(opening.from), seconds(opening.to))
  if from == to { "at {from}" } else { "from {from} to {to}" }
}

fn lane_name(play: Play, lane: Lane) -> Text {
  if lane == 0 { return "Near lane" }
  if lane == play.round.far_lane { "Far lane" } else { "Lane {lane + 1}" }
}

fn vehicles_in(play: Play, lane: Lane) -> List<Vehicle> {
  play.round.traffic.filter(vehicle => vehicle.lane == lane).sorted_by(vehicle => vehicle.arrival)
}

fn describe(vehicle: Vehicle) -> Text { "The {vehicle.name()}, at {vehicle.speed} m/s" }

// The ribbons' hints, for anyone who can't rest a mouse on them.
view Speeds(play: Play) {
  <details>
    <summary>"The vehicles and their speeds, from left to right"</summary>
    <div class="speeds">
      for lane in reverse 0..=play.round.far_lane {
        <div data-lane={lane}>
          <strong>{lane_name(play, lane)}</strong>
          <ul>
            for vehicle in vehicles_in(play, lane) key vehicle.arrival {
              <li>{describe(vehicle)}</li>
            }
          </ul>
        </div>
      }
    </div>
  </details>
}

view Strip(play: Play, lane: Lane) {
  live name = lane_name(play, lane)
  live vehicles = vehicles_in(play, lane)
  live hidden = play.level.hedge().stretch(lane)

  <div class="strip" data-lane={lane}>
    <h3>{@name}</h3>
    <svg
      role="img"
      aria-label="{@name}, with {@vehicles.size.with_noun("vehicle", "vehicles")}"
      viewBox={view_box()}
      preserveAspectRatio="none"
    >
      <Block class="hedge" time={times} distance={@hidden}/>
      for opening in play.round.openings() key opening.from {
        <Block class="window" time={opening} distance={distances}/>
      }
      for gap in play.round.gaps_in(lane) key gap.from {
        <Block class="room" time={gap} distance={Span { from: -7000, to: 7000 }}/>
      }
      <line class="path" x1={x_of(times.from)} x2={x_of(times.to)}/>
      for vehicle in @vehicles key vehicle.arrival {
        braked = braked_ribbon(play, vehicle)
        <g data-paint={vehicle.paint.name}>
          <title>{describe(vehicle)}</title>
          <polygon class.averted={braked is not none} points={steady_ribbon(vehicle)}/>
          if braked is some(points) { <polygon class="braked" points={points}/> }
        </g>
      }
      if play.crossing is some(crossing) {
        <Block
          class="brood"
          time={play.round.brood.time_in(lane, crossing.departure)}
          distance={Span { from: -4000, to: 4000 }}
        />
      }
    </svg>
    <Guesses play={play} lane={lane}/>
    for vehicle in @vehicles key vehicle.arrival {
      time = vehicle.time_at(distances.to - vehicle.kind.length / 2)
      if time > times.from {
        <span class="kind" style.left="{percent_along(times, time)}%">{vehicle.kind.label}</span>
      }
    }
    for distance in [0, 40_000, 80_000] {
      <span class="distance" style.bottom="{percent_along(distances, distance)}%">
        "{distance / 1000} m"
      </span>
    }
  </div>
}

// Every guess is made at the call, so these have a layer of their own, above the call's line.
view Guesses(play: Play, lane: Lane) {
  <svg class="overlay" aria-hidden="true" viewBox={view_box()} preserveAspectRatio="none">
    for guess in play.guesses key guess.vehicle {
      if guess.vehicle.lane != lane { continue }
      (x, y) = (x_of(guess.time), y_of(guess.distance))
      truth = y_of(guess.vehicle.distance_at(guess.time))
      <line class="halo" x1={x} y1={y} x2={x} y2={truth}/>
      <line class="miss" x1={x} y1={y} x2={x} y2={truth}/>
      <line class="truth" x1={x} y1={truth - 0.5} x2={x} y2={truth + 0.5}/>
      <line class="guess" x1={x} y1={y} x2={x} y2={y}/>
    }
  </svg>
}

fn view_box() -> Text {
  "{x_of(times.from)} {y_of(distances.to)} {x_of(times.length())} {-y_of(distances.length())}"
}

view Block(time: Span, distance: Span, ...rect) {
  <rect
    x={x_of(time.from)}
    y={y_of(distance.to)}
    width={x_of(time.length())}
    height={-y_of(distance.length())}
    ...
  />
}
