// The canvas, and the loop that moves the game on and paints it.
import browser
import ../game
import ../rules/road { lane_middle }
import ../rules/road_clock { RoadClock }
import ../scene/camera { distance_under, scene_width, to_meters }
import ../scene/landscape { share_with_path }
import ../scene/scene { Scenery, paint_scene }

// A hidden tab gets no frames. A longer gap counts as this much, so the round waits for the player.
const longest_frame = 250

// Whether the browser has restored a canvas, blank, since the scenery was painted.
var is_wiped = false

pub view Picture() {
  var is_dragging = false

  fn press(event: PointerEvent) {
    if event.button != 0 { return }
    @is_dragging = game.query is not none
    if @is_dragging { drag_marker(event) } else { game.call() }
  }

  <canvas
    id="picture"
    class.guessing={game.query is not none}
    style.--share-with-path={share_with_path(game.level.far_lane)}
    role="img"
    aria-label="A mother duck and six ducklings, by a road that passes behind a hedge"
    data-takes-no-focus
    on.pointerdown={press(event)}
    on.pointermove={if @is_dragging { drag_marker(event) }}
    on.pointerup={@is_dragging = false}
    on.pointercancel={@is_dragging = false}
    on.mount={await animate(element)}
  ></canvas>
}

fn drag_marker(event: PointerEvent) {
  query = game.query else return
  x = (event.x / event.width).clamp(0, 1) * scene_width
  held = distance_under(x, to_meters(lane_middle(query.vehicle.lane)))
  game.move_marker((held * 1000.0).to_int_clamped() - query.grip)
}

fn animate(canvas: HTMLCanvasElement) {
  var scenery = Scenery(game.level, pixels_across(canvas))
  for surface in [canvas, scenery.landscape, scenery.hedge] {
    surface.on_contextrestored(_ => @is_wiped = true)
  }

  var last_frame = await next_frame()
  var clock = RoadClock()
  loop {
    if @is_wiped or (scenery.level, scenery.pixels) != (game.level, pixels_across(canvas)) {
      @is_wiped = false
      scenery.repaint(game.level, pixels_across(canvas))
    }

    traffic = game.traffic(clock.now())
    paint_scene(canvas, scenery, game.shown, traffic, game.query, game.marker, clock.now())
    frame = await next_frame()
    real = (frame - last_frame).clamp(0, longest_frame)
    last_frame = frame
    game.advance(clock.tick(real, game.is_slowed))
  }
}

fn next_frame() -> Int { (await Window.next_frame()).round().to_int_clamped() }

fn pixels_across(canvas: HTMLCanvasElement) -> Int {
  (F64(canvas.client_width) * window.device_pixel_ratio).to_int_clamped(low: 300, high: 2640)
}
