// The canvas, and the loop that moves the game on and paints it.
import browser
import ../game
import ../scene/scene { Scenery, paint_scene }

// A hidden tab gets no frames. A longer gap counts as this much, so the round waits for the player.
const longest_frame = 250

pub view Picture() {
  <canvas
    role="img"
    aria-label="A mother duck and six ducklings, by a road that passes behind a hedge"
    on.pointerdown={if event.button == 0 { game.call() }}
    on.mount={await animate(element)}
  ></canvas>
}

fn animate(canvas: HTMLCanvasElement) {
  var scenery = Scenery(game.play.level, pixels_across(canvas))
  var last_frame = await next_frame()
  var clock = 0
  loop {
    paint_scene(canvas, scenery, game.play, clock)
    frame = await next_frame()
    elapsed = (frame - last_frame).clamp(0, longest_frame)
    last_frame = frame
    clock += elapsed
    game.advance(elapsed)
    if (scenery.level, scenery.pixels) != (game.play.level, pixels_across(canvas)) {
      scenery = Scenery(game.play.level, pixels_across(canvas))
    }
  }
}

fn next_frame() -> Int { (await Window.next_frame()).round().to_int_clamped() }

fn pixels_across(canvas: HTMLCanvasElement) -> Int {
  (F64(canvas.client_width) * window.device_pixel_ratio).to_int_clamped(low: 300, high: 2640)
}
