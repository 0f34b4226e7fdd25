// The tunnel's mouth, and the open country beyond it.
import browser
import ../rules/course { Course }
import ./brush { Pen, box, disc, glow, polygon, rgb, scatter }
import ./camera { Camera }
import ./scenery { Scenery, scenery_of }
import ./tunnel { rail_y }

// Daylight reaches this many meters into the tunnel.
const spill = 22.0

pub fn paint(pen: Pen, camera: Camera, course: Course) {
  mouth = course.length
  if camera.right() < mouth - spill { return }

  scenery = scenery_of(course)
  light = pen.create_linear_gradient(mouth - spill, 0, mouth, 0)
  light.add_color_stop(0, "{scenery.horizon}00")
  light.add_color_stop(0.7, "{scenery.horizon}18")
  light.add_color_stop(1, "{scenery.horizon}50")
  pen.fill_style = light
  pen.fill_rect(mouth - spill, rail_y, spill, camera.top - rail_y)

  pen.save()
  pen.begin_path()
  pen.rect(mouth, rail_y, max(camera.right() - mouth, 0.0), camera.top - rail_y)
  pen.clip()
  paint_country(pen, camera, scenery)
  pen.restore()
  paint_portal(pen, camera, mouth)
}

fn paint_country(pen: Pen, camera: Camera, scenery: Scenery) {
  sky = pen.create_linear_gradient(0, 8, 0, -2)
  sky.add_color_stop(0, scenery.sky)
  sky.add_color_stop(0.45, "color-mix(in srgb, {scenery.sky} 75%, {scenery.horizon})")
  sky.add_color_stop(1, scenery.horizon)
  pen.fill_style = sky
  pen.fill_rect(camera.left, rail_y, camera.width, camera.top - rail_y)

  sun_x = camera.left + camera.width * 0.85
  glow(pen, sun_x, 0.6, 7.0, rgb(255, 236, 190), 0.8)
  disc(pen, sun_x, 0.6, 0.9, "#fff8e2")
  paint_hills(pen, camera, -0.5, 0.05, "#93a9a4")
  paint_hills(pen, camera, -1.5, 0.15, "#66906f")
  paint_hills(pen, camera, -2.6, 0.35, "#3c6847")
}

// `nearness` is how fast the hills slide past, where the track is 1.
fn paint_hills(pen: Pen, camera: Camera, height: F64, nearness: F64, color: Str) {
  skyline = List.filled_by(61, i => {
    across = camera.width * F64(i) / 60.0
    along = across + camera.left * nearness + height * 9.0
    (camera.left + across, height + 0.55 * (along * 0.33).sin() + 0.2 * (along * 0.87).sin())
  })

  polygon(pen, skyline + [(camera.right(), rail_y), (camera.left, rail_y)], color)
}

fn paint_portal(pen: Pen, camera: Camera, mouth: F64) {
  for row in 0..=((camera.top - rail_y) / 0.7).to_int_clamped(0, 100) {
    width = if row % 2 == 0 { 1.5 } else { 1.0 }
    stone = "hsl(32 18% {40.0 + 9.0 * scatter(F64(row))}%)"
    y = rail_y + 0.7 * F64(row)
    box(pen, mouth - width, y, width, 0.7, "#3a312b")
    box(pen, mouth - width, y, width + 0.05, 0.65, stone, corner: 0.06)
  }
}
