import browser
import ./scene/scene { Scenery, paint_scene }

view Page() {
  <main>
    <h1>"Ducklings and the Hedge"</h1>
    <canvas
      role="img"
      aria-label="A road that passes behind a hedge"
      on.mount={paint_scene(element, Scenery(:dawn, 1320))}
    ></canvas>
  </main>
}
