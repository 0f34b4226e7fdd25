// Steam rings, each drawn as a wreath of little clouds that roll around its rim.
import browser
import math { pi, tau }
import ../rules/ring { Ring, faintest_steam }
import ./brush { Color, Pen, rgb, scatter }

pub const player_color = rgb(255, 200, 87)
pub const puff_color = rgb(214, 232, 248)

// Rings are seen from a little to one side, so each is an ellipse that's this wide for its height.
const slant = 0.34

// The far half of a ring is drawn before whatever is inside it, and the near half after.
pub table Half | start: F64 {
  far          | -pi / 2.0
  near         | pi / 2.0
}

pub data Cloud { color: Color, stamp: HTMLCanvasElement }

pub fn Cloud.new(color: Color) -> Cloud {
  pen = brush.new_stamp(64, 64)
  mist = pen.create_radial_gradient(32, 38, 0, 32, 32, 32)
  mist.add_color_stop(0, "#fffe")
  mist.add_color_stop(0.3, color.css(0.85))
  mist.add_color_stop(0.65, color.css(0.3))
  mist.add_color_stop(1, color.css(0.0))
  pen.fill_style = mist
  pen.fill_rect(0, 0, 64, 64)
  Cloud { color, stamp: pen.canvas }
}

pub fn trace_half(pen: Pen, x: F64, y: F64, radius: F64, half: Half) {
  pen.begin_path()
  pen.ellipse(x, y, radius * slant, radius, 0, half.start, half.start + pi)
}

// A ring thins out as it loses steam, and is gone just as it fades.
pub fn opacity_of(ring: Ring) -> F64 {
  ((ring.steam - faintest_steam) / 0.35).clamp(0.0, 1.0).sqrt()
}

// `age` is in seconds, and turns the clouds.
pub fn paint_half(pen: Pen, ring: Ring, half: Half, cloud: Cloud, age: F64) {
  opacity = opacity_of(ring) * if half == :far { 0.45 } else { 1.0 }
  pen.save()
  pen.line_cap = :butt
  trace_half(pen, ring.x, ring.y, ring.radius, half)
  brush.stroke(pen, 0.1, cloud.color.css(opacity_of(ring) * 0.45))

  count = 26
  for i in 0..count {
    angle = half.start + pi * (F64(i) + 0.5) / F64(count)
    roll = age * (3.0 + 2.0 * scatter(angle)) + tau * scatter(angle + 1.0)
    reach = ring.radius + 0.07 * roll.sin()
    x = ring.x + reach * slant * angle.cos() + 0.07 * roll.cos()
    y = ring.y + reach * angle.sin()
    size = (0.17 + 0.17 * ring.radius) * (0.8 + 0.8 * scatter(angle + 2.0))
    pen.global_alpha = opacity * (0.7 + 0.25 * roll.cos())
    pen.draw_image(cloud.stamp, x - size / 2.0, y - size / 2.0, size, size)
  }

  pen.restore()
}
