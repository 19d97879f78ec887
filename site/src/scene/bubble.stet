// Speech bubbles.
import browser
import ./brush { Brush, Color, ink, white }
import ./camera { Point, scene_width }

// Its tail ends at `tip`. A `lean` of -1 puts all its words to the left of that.
pub data Bubble { tip: Point, words: Text, color: Color = white, size: F64 = 1.0, lean: F64 = 0.0 }

pub fn paint_bubble(brush: Brush, bubble: Bubble) {
  pen = brush.pen
  pen.font = "bold 19px ui-rounded, system-ui, sans-serif"
  pen.text_align = :center
  reach = pen.measure_text(bubble.words).width / 2.0
  middle = bubble.lean * reach
  tip = (min(bubble.tip.0, scene_width - reach - 18.0), bubble.tip.1)
  brush.placed(tip, bubble.size, 0, () => {
    brush.polygon([(0, 0), (-7, -10), (7, -10)], bubble.color)
    brush.line([(middle + 3.0 - reach, -24), (middle + reach - 3.0, -24)], 32, bubble.color)
    pen.fill_style = brush.style(ink)
    pen.fill_text(bubble.words, middle, -17)
  })
}
