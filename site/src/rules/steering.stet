// What the player does to their ring, on top of what the air does to it.
import ./ring { Ring, tick_seconds }

// Both of these are in meters a second.
const widening_speed = 1.9
const climbing_speed = 2.8

// Each is from -1 to 1. Anything beyond that does no more.
pub data Steering { widen: F64 = 0.0, climb: F64 = 0.0 }

// A height and a size to make for.
pub data Aim { y: F64, radius: F64 }

pub fn Steering.applied_to(self, ring: Ring) -> Ring {
  // Only the air drives a ring along the tunnel.
  claim identical((result.x, result.steam), (ring.x, ring.steam))

  radius = ring.radius + @widen.clamp(-1.0, 1.0) * widening_speed * tick_seconds
  y = ring.y + @climb.clamp(-1.0, 1.0) * climbing_speed * tick_seconds
  Ring { ..ring, radius, y }.confined()
}

// Steers hard, and eases off over the last ten centimeters.
pub fn Aim.steering_for(self, ring: Ring) -> Steering {
  Steering { widen: (@radius - ring.radius) / 0.1, climb: (@y - ring.y) / 0.1 }
}
