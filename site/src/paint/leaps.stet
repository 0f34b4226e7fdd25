// What only a trial shows: the mark on the player's partner, and the points from each leap.
import browser
import ../rules/figure { Figure, figure_ticks }
import ../rules/ring { Ring }
import ./brush { Pen, rgb }

pub const leap_color = rgb(255, 143, 224)

const outline_color = rgb(13, 11, 14)

// The rows are as far apart as the font is high, so that no figure reaches into the next.
const rises = [0.0, 0.95, -0.95]

// Two arrowheads point at the puff from above and below. They stay bright, however faint it is.
pub fn paint_mark(pen: Pen, puff: Ring) {
  for side in [1.0, -1.0] {
    tip = puff.y + side * (puff.radius + 0.25)
    base = tip + side * 0.45
    brush.polygon(
      pen,
      [(puff.x, tip), (puff.x - 0.3, base), (puff.x + 0.3, base)],
      leap_color.css(),
    )
  }
}

// Each figure slips away from the player's ring, and fades. `side` is 1 for ahead of the ring, and
// -1 for behind it.
pub fn paint_points(pen: Pen, player: Ring, moment: F64, figures: [Figure], side: F64) {
  for figure in figures {
    age = (moment - F64(figure.tick)) / F64(figure_ticks)
    brush.shifted(pen, player.x + side * (1.7 + 1.6 * age), player.y + rises[figure.row], () => {
      write(pen, "+{figure.points}", min(3.0 * (1.0 - age), 1.0))
    })
  }
}

// Browsers round tiny fonts, so this draws in centimeters, and with y pointing down.
fn write(pen: Pen, words: Str, opacity: F64) {
  pen.scale(0.01, -0.01)
  pen.font = "bold 95px sans-serif"
  pen.text_align = :center
  pen.text_baseline = :middle
  pen.line_width = 16
  pen.stroke_style = outline_color.css(opacity)
  pen.stroke_text(words, 0, 0)
  pen.fill_style = leap_color.css(opacity)
  pen.fill_text(words, 0, 0)
}
