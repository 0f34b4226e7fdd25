// The locomotive and its tender, drawn with the chimney at x = 0.
import browser
import ./brush { Pen, box, disc, glow, line, polygon, rgb, scatter }
import ./tunnel { lamplight, rail_y }
import ./wheels { brass, iron, paint_wheel, steel }

pub const chimney_top = -0.1

const driver_radius = 0.8
const driver_xs = [-4.3, -2.4]

pub fn paint(pen: Pen, livery: Str, rolled: F64) {
  paint_headlamp(pen)
  paint_tender(pen, livery, rolled)
  paint_boiler(pen, livery)
  paint_cab(pen, livery, rolled)

  box(pen, -6.4, -2.75, 7.4, 0.3, iron)
  box(pen, 0.85, -2.95, 0.2, 0.55, "#b3362b")
  line(pen, [(1.08, -2.68), (1.3, -2.68), (1.3, -2.55), (1.3, -2.81)], 0.08, steel)
  paint_motion(pen, livery, rolled)
}

fn paint_headlamp(pen: Pen) {
  beam = pen.create_linear_gradient(0.8, 0, 11, 0)
  beam.add_color_stop(0, lamplight.css(0.4))
  beam.add_color_stop(1, lamplight.css(0.0))
  brush.trace_path(pen, [(0.8, -2.15), (11.0, -0.3), (11.0, rail_y), (7.0, rail_y), (0.8, -2.35)])
  pen.fill_style = beam
  pen.fill()
  glow(pen, 0.9, -2.25, 1.2, lamplight, 0.9)
  box(pen, 0.7, -2.45, 0.26, 0.38, "#fff0c8", corner: 0.06)
}

fn paint_boiler(pen: Pen, livery: Str) {
  polygon(pen, [(-0.2, -1.1), (0.2, -1.1), (0.27, -0.2), (-0.27, -0.2)], "#2b2930")
  box(pen, -0.36, chimney_top - 0.18, 0.72, 0.18, "#c9773f", corner: 0.07)
  box(pen, -2.45, -1.4, 0.75, 0.95, brass, corner: 0.36)
  box(pen, -3.85, -1.2, 0.2, 0.6, brass, corner: 0.08)
  box(pen, -4.7, -2.45, 4.3, 1.45, livery)
  box(pen, -0.6, -2.48, 1.25, 1.52, "#2b2930", corner: 0.18)
  for x in [-3.4, -1.4, -0.66] { box(pen, x, -2.45, 0.06, 1.45, brass) }

  roundness = pen.create_linear_gradient(0, -1.0, 0, -2.45)
  roundness.add_color_stop(0, "#fff0")
  roundness.add_color_stop(0.18, "#fff4")
  roundness.add_color_stop(0.42, "#0000")
  roundness.add_color_stop(1, "#000a")
  pen.fill_style = roundness
  pen.fill_rect(-4.7, -2.45, 5.33, 1.45)
  line(pen, [(-4.6, -1.55), (0.4, -1.55)], 0.03, steel)
}

fn paint_cab(pen: Pen, livery: Str, rolled: F64) {
  glow(pen, -6.1, -1.6, 2.2, rgb(255, 120, 40), 0.6 + 0.1 * (rolled * 1.3).sin())
  box(pen, -6.1, -2.5, 1.55, 2.05, livery)
  box(pen, -5.85, -1.35, 1.0, 0.68, "#ffae57", corner: 0.12)
  box(pen, -6.5, -0.5, 2.1, 0.16, "#38353c", corner: 0.08)

  // The driver, in his cap.
  disc(pen, -5.35, -1.02, 0.15, iron)
  box(pen, -5.5, -0.95, 0.42, 0.06, iron)
  box(pen, -5.58, -1.36, 0.44, 0.22, iron, corner: 0.06)
}

fn paint_tender(pen: Pen, livery: Str, rolled: F64) {
  for lump in 0..9 {
    disc(pen, -9.3 + 0.29 * F64(lump), -1.3 + 0.2 * scatter(F64(lump)), 0.27, "#09080b")
  }

  box(pen, -10.1, -2.95, 3.7, 0.25, iron)
  box(pen, -9.7, -2.7, 3.1, 1.4, livery, corner: 0.08)
  pen.begin_path()
  pen.round_rect(-9.5, -2.5, 2.7, 1.0, 0.15)
  brush.stroke(pen, 0.03, brass)
  for x in [-9.2, -8.15, -7.1] { paint_wheel(pen, x, 0.42, rolled, livery) }
}

// The driving wheels, and the rods that join them to the piston.
fn paint_motion(pen: Pen, livery: Str, rolled: F64) {
  for x in driver_xs { paint_wheel(pen, x, driver_radius, rolled, livery) }
  for x in [-0.8, 0.3] { paint_wheel(pen, x, 0.38, rolled, livery) }

  angle = -rolled / driver_radius
  (crank_x, crank_y) = (0.38 * angle.cos(), rail_y + driver_radius + 0.38 * angle.sin())
  pins = driver_xs.map(x => (x + crank_x, crank_y))
  line(pen, pins + [(crank_x - 1.1, -2.8), (-0.4, -2.8)], 0.1, steel)
  for (x, y) in pins { disc(pen, x, y, 0.1, brass) }
  box(pen, -0.7, -3.03, 1.0, 0.48, "#38353c", corner: 0.12)
}
