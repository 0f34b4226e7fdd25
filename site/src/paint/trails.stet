// What the rings leave in the air: a strand from each rim, and sparks from each threading.
import browser
import math { tau }
import ../rules/course { puff_number }
import ../rules/film { Film }
import ../rules/procession { Procession, Threading }
import ../rules/ring { Ring, draft, tick_seconds }
import ./brush { Color, Pen, rgb, scatter }
import ./rings { Half, player_color }

const ticks_per_point = 3
const spark_ticks = 45.0

// Paints where each ring's top and bottom have been over the last `length` ticks.
pub fn paint_strands(pen: Pen, film: Film, moment: F64, length: Int) {
  frame = film.at(moment)
  for puff in frame.puffs {
    path = wake(film, moment, length, past => past.ring_of(puff.id))
    paint_strand(pen, path, strand_color(puff.id.born), 0.06)
  }

  paint_strand(pen, wake(film, moment, length, past => past.player), player_color, 0.09)
}

// Puffs take turns at these colors, so that the strands of a braid can be told apart.
pub fn strand_color(born: Int) -> Color {
  colors = [rgb(140, 225, 225), rgb(150, 175, 255), rgb(220, 160, 240)]
  colors[puff_number(born).floor_mod(colors.size)]
}

// One ring's past, newest first.
fn wake(film: Film, moment: F64, length: Int, ring_in: fn(Procession) -> Ring?) -> List<Ring> {
  frame = film.at(moment)
  var path: List<Ring> = [ring_in(frame) else return []]
  for point in reverse max(frame.tick - length, 0) / ticks_per_point
      ..=frame.tick / ticks_per_point {
    tick = point * ticks_per_point
    past = ring_in(film.frames[tick]) else break
    path.push(Ring { ..past, x: past.x + drift_since(tick, moment) })
  }

  path
}

// What's left in the air drifts slower than the draft, which draws the braid out.
fn drift_since(tick: Int, moment: F64) -> F64 { 0.6 * draft * (moment - F64(tick)) * tick_seconds }

fn paint_strand(pen: Pen, path: [Ring], color: Color, width: F64) {
  newest = path.first() else return
  oldest = path[path.size - 1]
  fading = pen.create_linear_gradient(newest.x, 0, oldest.x, 0)
  fading.add_color_stop(0, color.css(0.85 * rings.opacity_of(newest)))
  fading.add_color_stop(1, color.css(0.0))
  pen.stroke_style = fading
  pen.line_width = width
  for side in [1.0, -1.0] {
    brush.trace_path(pen, path.map(past => (past.x, past.y + side * past.radius)))
    pen.stroke()
  }
}

// A ripple and a spray of sparks spread from where the player's ring came through.
pub fn paint_sparks(pen: Pen, film: Film, moment: F64, threading: Threading) {
  age = (moment - F64(threading.tick)) / spark_ticks
  if not 0.0 <= age < 1.0 { return }

  player = film.frames[threading.tick].player
  x = player.x + drift_since(threading.tick, moment) * 2.5
  spread = age * (2.0 - age)
  for half in Half.all {
    rings.trace_half(pen, x, player.y, player.radius + 0.3 + 1.8 * spread, half)
    brush.stroke(pen, 0.1 * (1.0 - age), player_color.css(0.8 * (1.0 - spread)))
  }

  for i in 0..18 {
    angle = tau * F64(i) / 18.0
    reach = player.radius + spread * (0.8 + 1.8 * scatter(F64(threading.tick + i)))
    (dx, dy) = (0.6 * reach * angle.cos(), reach * angle.sin())
    brush.disc(pen, x + dx, player.y + dy, 0.07 * (1.0 - age), "#ffe9b0")
  }
}
