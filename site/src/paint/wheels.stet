// The train's wheels, which turn as far as they've rolled.
import browser
import math { tau }
import ./brush { Pen, disc }
import ./tunnel { rail_y }

pub const iron = "#15131a"
pub const steel = "#a7a9b0"
pub const brass = "#d9a648"

pub fn paint_wheel(pen: Pen, x: F64, radius: F64, rolled: F64, color: Str) {
  y = rail_y + radius
  disc(pen, x, y, radius, "#6c6a70")
  disc(pen, x, y, radius - 0.05, color)
  disc(pen, x, y, radius - 0.12, "#0b0a0d")

  spokes = 10
  pen.begin_path()
  for i in 0..spokes {
    angle = tau * F64(i) / F64(spokes) - rolled / radius
    pen.move_to(x, y)
    pen.line_to(x + (radius - 0.1) * angle.cos(), y + (radius - 0.1) * angle.sin())
  }

  brush.stroke(pen, 0.05, color)
  disc(pen, x, y, radius * 0.18, brass)
}
