// Hoops and signal posts, and the beams that show from afar what each one wants.
import browser
import ../rules/gate { Gate, Verdict }
import ../rules/outline { meters }
import ../rules/readings { sighting_distance }
import ./brush { Color, Pen, box, disc, glow, line, polygon, rgb }
import ./rings { Half }
import ./tunnel { ceiling, rail_y }
import ./wheels { brass, iron }

pub const beam_length: F64 = sighting_distance

// A gate that's ahead shows `clear` whenever the ring would get through it just as it is.
pub table Aspect | color: Color {
  waiting        | rgb(140, 185, 255)
  clear          | rgb(92, 235, 150)
  missed         | rgb(255, 92, 80)
}

pub fn Aspect.after(verdict: Verdict) -> Aspect {
  if verdict == :cleared { :clear } else { :missed }
}

// Paints all of a gate that's behind the rings.
pub fn paint_back(pen: Pen, gate: Gate, aspect: Aspect) {
  (x, y) = (meters(gate.x), meters(gate.y))
  (inner, outer) = (meters(gate.smallest), meters(gate.largest))
  match gate.kind {
    :hoop => {
      paint_beam(pen, x, y - outer, y + outer, aspect)
      line(pen, [(x, y + outer + 0.2), (x, ceiling)], 0.07, "#7d6238")
      paint_hoop(pen, gate, :far, aspect)
    }
    :signal => {
      paint_post(pen, x + 0.55, y + outer, aspect)
      for (low, high) in [(y + inner, y + outer), (y - outer, y - inner)] {
        paint_beam(pen, x, low, high, aspect)
        paint_lamp(pen, x, low, high, aspect)
      }
    }
  }
}

pub fn paint_front(pen: Pen, gate: Gate, aspect: Aspect) {
  if gate.kind == :hoop { paint_hoop(pen, gate, :near, aspect) }
}

fn paint_beam(pen: Pen, x: F64, low: F64, high: F64, aspect: Aspect) {
  light = pen.create_linear_gradient(x, 0, x - beam_length, 0)
  light.add_color_stop(0, aspect.color.css(0.3))
  light.add_color_stop(0.3, aspect.color.css(0.16))
  light.add_color_stop(1, aspect.color.css(0.0))
  pen.fill_style = light
  pen.fill_rect(x - beam_length, low, beam_length, high - low)
  for edge in [low, high - 0.04] { pen.fill_rect(x - beam_length, edge, beam_length, 0.04) }
}

fn paint_hoop(pen: Pen, gate: Gate, half: Half, aspect: Aspect) {
  thickness = 0.24
  radius = meters(gate.largest) + thickness / 2.0
  pen.save()
  pen.line_cap = :butt
  rings.trace_half(pen, meters(gate.x), meters(gate.y), radius, half)
  brush.stroke(pen, thickness, "#2e1d12")
  brush.stroke(pen, thickness - 0.07, if half == :near { "#a8663a" } else { "#6b4126" })

  // Dashes of no length make a string of bulbs.
  pen.line_cap = :round
  pen.set_line_dash([0.0, 0.42])
  brush.stroke(pen, 0.26, aspect.color.css(0.25))
  brush.stroke(pen, 0.12, aspect.color.css())
  pen.restore()
}

// The arm swings up for a ring that's clear, as a semaphore's does for a train.
fn paint_post(pen: Pen, x: F64, top: F64, aspect: Aspect) {
  box(pen, x - 0.1, rail_y, 0.2, top + 0.5 - rail_y, "#b5ad9f")
  box(pen, x + 0.03, rail_y, 0.07, top + 0.5 - rail_y, "#7d766c")
  polygon(pen, [(x - 0.15, top + 0.5), (x + 0.15, top + 0.5), (x, top + 1.0)], "#b3362b")
  brush.shifted(pen, x, top + 0.25, () => {
    pen.rotate(if aspect == :clear { 0.55 } else { 0.0 })
    box(pen, -0.2, -0.16, 1.7, 0.32, "#cf4033", corner: 0.03)
    box(pen, 1.05, -0.16, 0.2, 0.32, "#f1e9da")
    disc(pen, 0.0, 0.0, 0.08, iron)
  })
}

fn paint_lamp(pen: Pen, x: F64, low: F64, high: F64, aspect: Aspect) {
  middle = (low + high) / 2.0
  polygon(pen, [(x, low), (x, high), (x + 0.75, middle + 0.22), (x + 0.75, middle - 0.22)], iron)
  pen.close_path()
  brush.stroke(pen, 0.05, brass)
  glow(pen, x, middle, 1.5, aspect.color, 0.55)
  box(pen, x - 0.08, low, 0.16, high - low, aspect.color.css(), corner: 0.08)
}
