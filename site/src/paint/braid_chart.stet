// The braid of a finished run, with time running across and the leading ring at the top.
import browser
import ../rules/braid { Braid, Strand }
import ../rules/run { Run }
import ./brush { Pen, disc, line }
import ./gates { Aspect }
import ./leaps { leap_color }
import ./rings { player_color }
import ./trails { strand_color }

const margin = 9.0
const background = "#17141a"

// Turns ticks and ranks into pixels.
data Axes { pixels_per_tick: F64, pixels_per_rank: F64 }

fn Axes.point(self, tick: Int, rank: F64) -> (F64, F64) {
  (F64(tick) * @pixels_per_tick, margin + rank * @pixels_per_rank)
}

fn Axes.point_on_player(self, run: Run, tick: Int) -> (F64, F64) {
  frame = run.film.frames[tick]
  @point(tick, braid.rank_of(frame.player, frame))
}

pub fn paint(canvas: HTMLCanvasElement, run: Run) {
  pen = brush.sharp_pen(canvas) else return
  (width, height) = (F64(canvas.client_width), F64(canvas.client_height))
  strands = Braid.of(run.film)
  axes = Axes {
    pixels_per_tick: width / F64(max(run.film.last_tick(), 1)),
    pixels_per_rank: (height - 2.0 * margin) / max(strands.last_rank(), 1.0),
  }

  brush.box(pen, 0.0, 0.0, width, height, background)
  for arrival in run.arrivals {
    (x, _) = axes.point(arrival.tick, 0.0)
    line(pen, [(x, 0.0), (x, height)], 3.0, Aspect.after(arrival.verdict()).color.css(0.7))
  }

  thickness = (axes.pixels_per_rank * 0.3).clamp(1.0, 2.5)
  for id, strand in strands.puffs {
    paint_strand(pen, axes, strand, thickness, strand_color(id.born).css(0.8))
  }

  paint_strand(pen, axes, strands.player, thickness + 1.5, player_color.css())
  leaps = run.leaps()
  for leap in leaps {
    (x, y) = axes.point_on_player(run, leap.threading.tick)
    paint_diamond(pen, x, y, thickness + 5.0, background)
    paint_diamond(pen, x, y, thickness + 3.5, leap_color.css())
  }

  // The other threadings' beads are smaller, so they go on top.
  for threading in run.threadings {
    if leaps.any(leap => leap.threading == threading) { continue }
    (x, y) = axes.point_on_player(run, threading.tick)
    disc(pen, x, y, thickness + 2.5, background)
    disc(pen, x, y, thickness + 1.2, "#fff")
  }
}

fn paint_diamond(pen: Pen, x: F64, y: F64, reach: F64, color: Str) {
  brush.polygon(pen, [(x - reach, y), (x, y - reach), (x + reach, y), (x, y + reach)], color)
}

// A dark edge makes each strand seem to pass over those that were painted before it.
fn paint_strand(pen: Pen, axes: Axes, strand: Strand, thickness: F64, color: Str) {
  line(pen, strand.map(((tick, rank)) => axes.point(tick, rank)), thickness * 2.0, background)
  brush.stroke(pen, thickness, color)
}
