// The train, which runs along under the rings.
import browser
import ../rules/course { Course }
import ./brush { Pen, box, disc, scatter }
import ./camera { Camera }
import ./engine
import ./scenery { scenery_of }
import ./wheels { brass, iron, paint_wheel }

const engine_length = 10.0
const carriage_length = 8.0
const carriage_count = 6

pub fn paint(pen: Pen, camera: Camera, course: Course, moment: F64) {
  chimney = course.chimney_x(moment)
  for number in 1..=carriage_count {
    rear = chimney - engine_length - F64(number) * carriage_length
    if camera.sees(rear, rear + carriage_length + 1.0) {
      brush.shifted(pen, rear, 0.0, () => paint_carriage(pen, number, chimney))
    }
  }

  if camera.sees(chimney - engine_length - 1.0, chimney + 11.0) {
    brush.shifted(pen, chimney, 0.0, () => engine.paint(pen, scenery_of(course).livery, chimney))
  }
}

fn paint_carriage(pen: Pen, number: Int, rolled: F64) {
  for x in [1.1, 2.1, 5.9, 6.9] { paint_wheel(pen, x, 0.38, rolled, "#3a2c2a") }
  box(pen, 0.0, -2.95, carriage_length, 0.12, iron)
  box(pen, 0.35, -3.1, 7.3, 0.3, iron)
  box(pen, 0.15, -0.95, 7.7, 0.4, "#38353c", corner: 0.2)
  box(pen, 0.25, -2.85, 7.5, 2.05, "#431b1f", corner: 0.08)
  box(pen, 0.25, -1.95, 7.5, 1.1, "#66523f")
  box(pen, 0.25, -2.04, 7.5, 0.03, brass)
  for seat in 0..6 {
    x = 0.6 + 1.2 * F64(seat)
    box(pen, x + 0.25, -0.57, 0.3, 0.1, "#38353c", corner: 0.04)
    box(pen, x, -2.68, 0.8, 0.5, "#371519", corner: 0.06)
    paint_window(pen, x, scatter(F64(number * 6 + seat)))
  }
}

// `chance` decides whether anyone sits at this window, and whether they wear a top hat.
fn paint_window(pen: Pen, x: F64, chance: F64) {
  box(pen, x, -1.8, 0.8, 0.75, if chance < 0.15 { "#33261f" } else { "#d9a35c" }, corner: 0.12)
  if chance < 0.5 { return }

  shadow = "#3d2419"
  middle = x + 0.28 + 0.24 * scatter(chance)
  disc(pen, middle, -1.48, 0.12, shadow)
  box(pen, middle - 0.18, -1.8, 0.36, 0.22, shadow, corner: 0.07)
  if chance > 0.78 {
    box(pen, middle - 0.17, -1.41, 0.34, 0.04, shadow)
    box(pen, middle - 0.1, -1.4, 0.2, 0.22, shadow)
  }
}
