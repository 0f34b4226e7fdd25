// Threadings and gates are judged in whole centimeters, so that their rules are exact.
import ./ring { Ring, min_radius }

// No tunnel is anywhere near ten kilometers long.
const farthest = 1_000_000

pub type Centimeters = Int where -farthest <= it <= farthest

pub const tightest: Int = centimeters(min_radius)
pub type Radius = Int where tightest <= it <= farthest

// A ring's steam reaches this far to each side of its circle.
pub const rim = 12

pub data Outline { x: Centimeters, y: Centimeters, radius: Radius }

// What claims say in place of `Outline.of`, since this can't panic.
pub spec fn rounded(ring: Ring) -> Outline {
  Outline { x: nearest(ring.x), y: nearest(ring.y), radius: max(nearest(ring.radius), tightest) }
}

spec fn nearest(length: F64) -> Centimeters {
  (length * 100.0).round().to_int_clamped(-farthest, farthest)
}

pub fn Outline.of(ring: Ring) -> Outline {
  claim result == rounded(ring)

  Outline { x: centimeters(ring.x), y: centimeters(ring.y), radius: centimeters(ring.radius) }
}

pub fn Outline.top(self) -> Int { @y + @radius }
pub fn Outline.bottom(self) -> Int { @y - @radius }

fn centimeters(length: F64) -> Centimeters {
  (length * 100.0).round().to_int(-farthest, farthest)
    else panic("a ring is far outside the tunnel")
}

pub fn meters(length: Int) -> F64 { F64(length) / 100.0 }

expect Outline.of(Ring { x: -1.234, y: 3.456, radius: 0.5, steam: 1.0 })
  == Outline { x: -123, y: 346, radius: 50 }
