// The tunnel's wall, the rock around it, and the track.
import browser
import math { pi }
import ../rules/course { Course }
import ../rules/ring { roof }
import ./brush { Pen, box, glow, line, polygon, rgb, scatter }
import ./camera { Camera }
import ./scenery { scenery_of }

pub const rail_y = -3.6
pub const lamplight = rgb(255, 186, 102)

pub const ceiling: F64 = roof + 0.35
const rock = "#0d0b0e"

// The wall is one bay of brickwork, stamped over and over.
const bay_width = 12.0
const bay_height = 11.25
const bay_pixels_per_meter = 80.0
const brick_width = 0.75
const brick_height = 0.3

pub fn new_bay(course: Course) -> HTMLCanvasElement {
  (width, height) = (bay_width * bay_pixels_per_meter, bay_height * bay_pixels_per_meter)
  pen = brush.new_stamp(width.to_int_clamped(), height.to_int_clamped())
  brush.look_through(pen, Camera {
    left: 0.0,
    top: ceiling,
    width: bay_width,
    height: bay_height,
    scale: bay_pixels_per_meter,
  })

  tint = scenery_of(course).wall
  paint_bricks(pen, tint)
  paint_rib(pen, tint)
  paint_soot(pen)
  paint_lantern(pen, 8.0, 5.3)
  pen.canvas
}

fn paint_bricks(pen: Pen, tint: Str) {
  box(pen, 0.0, ceiling - bay_height, bay_width, bay_height, "hsl({tint} 10%)")
  for row in 0..38 {
    for column in 0..=16 {
      // The brick that's cut by the bay's edge has to match its other half.
      shade = 13.0 + 4.5 * scatter(F64(row * 16 + column % 16))
      x = (F64(column) - F64(row % 2) / 2.0) * brick_width
      y = ceiling - F64(row + 1) * brick_height
      box(pen, x, y, brick_width - 0.04, brick_height - 0.04, "hsl({tint} {shade}%)", corner: 0.03)
    }
  }
}

// A stone arch, which curves away just as the rings do.
fn paint_rib(pen: Pen, tint: Str) {
  pen.begin_path()
  pen.ellipse(1.2, 1.0, 1.7, 6.6, 0, -pi / 2.0, pi / 2.0)
  brush.stroke(pen, 1.3, "#0003")
  brush.stroke(pen, 0.8, "hsl({tint} 8%)")
  pen.set_line_dash([0.55, 0.05])
  brush.stroke(pen, 0.7, "hsl({tint} 19%)")
  pen.set_line_dash(List<F64>())
}

fn paint_soot(pen: Pen) {
  soot = pen.create_linear_gradient(0, ceiling, 0, rail_y)
  soot.add_color_stop(0, "#08060aee")
  soot.add_color_stop(0.25, "#08060a40")
  soot.add_color_stop(0.55, "#08060a20")
  soot.add_color_stop(1, "#08060ab0")
  pen.fill_style = soot
  pen.fill_rect(0, ceiling - bay_height, bay_width, bay_height)
}

fn paint_lantern(pen: Pen, x: F64, y: F64) {
  pen.global_composite_operation = :color_dodge
  glow(pen, x, y, 4.0, rgb(200, 170, 120), 0.8)
  pen.global_composite_operation = :source_over
  glow(pen, x, y, 1.5, lamplight, 0.45)
  line(pen, [(x, y + 0.4), (x, ceiling)], 0.04, rock)
  polygon(
    pen,
    [(x - 0.1, y - 0.2), (x + 0.1, y - 0.2), (x + 0.17, y + 0.2), (x - 0.17, y + 0.2)],
    "#ffdf9e",
  )
  polygon(pen, [(x - 0.25, y + 0.2), (x + 0.25, y + 0.2), (x, y + 0.44)], rock)
  box(pen, x - 0.13, y - 0.27, 0.26, 0.07, rock)
}

pub fn paint_wall(pen: Pen, camera: Camera, bay: HTMLCanvasElement) {
  box(pen, camera.left, camera.bottom(), camera.width, camera.height, rock)
  paint_boulders(pen, camera, ceiling + 0.3, camera.top)

  // A picture's y points down. Each bay laps the next by a pixel, so that no seam shows.
  pen.save()
  pen.scale(1, -1)
  for x in camera.repeats(bay_width) {
    pen.draw_image(bay, x, -ceiling, bay_width + 1.0 / camera.scale, bay_height)
  }

  pen.restore()
}

pub fn paint_track(pen: Pen, camera: Camera) {
  box(pen, camera.left, camera.bottom(), camera.width, rail_y - camera.bottom(), rock)
  paint_boulders(pen, camera, rail_y - 1.2, camera.bottom())
  box(pen, camera.left, rail_y - 0.55, camera.width, 0.45, "#1e1a1c")
  for x in camera.repeats(1.2) { box(pen, x, rail_y - 0.28, 0.45, 0.16, "#3b2b21") }
  box(pen, camera.left, rail_y - 0.13, camera.width, 0.13, "#45413f")
  box(pen, camera.left, rail_y - 0.03, camera.width, 0.03, "#a39783")
}

// Fills the rock with rows of boulders, from one height up or down to another.
fn paint_boulders(pen: Pen, camera: Camera, from: F64, to: F64) {
  for row in 0..=(to - from).abs().to_int_clamped(0, 40) {
    for x in camera.repeats(2.5) {
      seed = x + F64(row) * 7.3 + from
      (width, height) = (0.5 + scatter(seed), 0.2 + 0.25 * scatter(seed + 0.1))
      y = from + F64(row).copysign(to - from)
      box(pen, x + scatter(seed + 0.2), y, width, height, "#151217", corner: 0.15)
    }
  }
}
