// What only a trial shows: the mark on the player's partner, and the points from each leap.
import browser
import ../rules/leap { Leap }
import ../rules/ring { Ring }
import ./brush { Pen, rgb }

pub const leap_color = rgb(255, 143, 224)

const outline_color = rgb(13, 11, 14)
const points_ticks = 55.0

// Two arrowheads point at the puff from above and below. They stay bright, however faint it is.
pub fn paint_mark(pen: Pen, puff: Ring) {
  for side in [1.0, -1.0] {
    tip = puff.y + side * (puff.radius + 0.25)
    base = tip + side * 0.45
    brush.polygon(
      pen,
      [(puff.x, tip), (puff.x - 0.3, base), (puff.x + 0.3, base)],
      leap_color.css(),
    )
  }
}

// Each leap's points slip back from the player's ring, and fade. Leaps with different puffs can
// come on the same tick, so they take turns at three heights.
pub fn paint_points(pen: Pen, player: Ring, moment: F64, leaps: [Leap]) {
  rises = [0.0, 0.85, -0.85]
  for i, leap in leaps {
    age = (moment - F64(leap.threading.tick)) / points_ticks
    if not 0.0 <= age < 1.0 { continue }
    brush.shifted(pen, player.x - 1.7 - 1.6 * age, player.y + rises[i % rises.size], () => {
      write(pen, "+{leap.points()}", min(3.0 * (1.0 - age), 1.0))
    })
  }
}

// Browsers round tiny fonts, so this draws in centimeters, and with y pointing down.
fn write(pen: Pen, words: Str, opacity: F64) {
  pen.scale(0.01, -0.01)
  pen.font = "bold 95px sans-serif"
  pen.text_align = :center
  pen.text_baseline = :middle
  pen.line_width = 16
  pen.stroke_style = outline_color.css(opacity)
  pen.stroke_text(words, 0, 0)
  pen.fill_style = leap_color.css(opacity)
  pen.fill_text(words, 0, 0)
}
