// The one law that moves every steam ring. Nothing here knows whose ring is whose.
//
// Seen from the side, a ring is two small whirls, at its top and at its bottom, which turn opposite
// ways. Each whirl is carried along by all the others. That alone makes a tight ring fast, and
// makes two rings take turns shooting through each other.
//
// Lengths are in meters. x runs along the tunnel, and y runs up from just above the train.

pub const ticks_per_second = 60
pub const tick_seconds: F64 = 1.0 / F64(ticks_per_second)

pub const roof = 7.0
pub const min_radius = 0.5
pub const max_radius = 2.4

// The train drags the tunnel's air along at this speed, and every ring rides on it.
pub const draft = 3.0

const whirl_power = 5.5

// A whirl's pull is smoothed within its core, and dies away quickly beyond its reach.
const whirl_core = 0.45
const whirl_reach = 3.2

// The share of its steam that a ring with a radius of one meter loses in a second.
const fade_rate = 0.05

// Steam is a ring's strength, from 0 to 1. A ring with less than this has faded away.
pub const faintest_steam = 0.15

pub data Ring { x: F64, y: F64, radius: F64, steam: F64 }

// How fast a ring's position and radius are changing, in meters a second.
data Motion { x: F64 = 0.0, y: F64 = 0.0, radius: F64 = 0.0 }
Motion is vector

data Wind { x: F64, y: F64 }
Wind is vector

pub fn Ring.top(self) -> F64 { @y + @radius }
pub fn Ring.bottom(self) -> F64 { @y - @radius }
pub fn Ring.has_faded(self) -> Bool { @steam < faintest_steam }

pub spec fn unfaded(rings: [Ring]) -> [Ring] { rings.filter(ring => not ring.has_faded()) }

// The wind at an offset from a whirl that turns counterclockwise.
fn whirl(dx: F64, dy: F64) -> Wind {
  squared = dx * dx + dy * dy
  falloff = (squared + whirl_core * whirl_core) * (1.0 + squared / (whirl_reach * whirl_reach))
  Wind { x: -dy, y: dx } * (whirl_power / falloff)
}

fn Ring.wind_at(self, x: F64, y: F64) -> Wind {
  (whirl(x - @x, y - @top()) - whirl(x - @x, y - @bottom())) * @steam
}

// What one ring does to another. A ring's pull on itself is what drives it forward.
fn pull(source: Ring, target: Ring) -> Motion {
  top = source.wind_at(target.x, target.top())
  bottom = source.wind_at(target.x, target.bottom())
  Motion { x: top.x + bottom.x, y: top.y + bottom.y, radius: top.y - bottom.y } / 2.0
}

// The nearest ring to this one that has a possible size, and fits between the train and the roof.
pub fn Ring.confined(self) -> Ring {
  radius = @radius.clamp(min_radius, max_radius)
  Ring { ..self, radius, y: min(max(@y, radius), roof - radius) }
}

// The draft, and one pull from each ring. A ring's place in the list gives it no more or less say.
spec fn total_motion(air: [Ring], target: Ring) -> Motion {
  last = air.last() else return Motion { x: draft }
  total_motion(air[..air.size - 1], target) + pull(last, target)
}

// This ring one tick later. `air` is every ring in the tunnel, including this one.
pub fn Ring.carried_by(self, air: [Ring]) -> Ring {
  // Every ring that's still there pulls, and one that has faded doesn't, even on itself.
  claim identical(result, @moved_by(total_motion(unfaded(air), self)))

  var motion = Motion { x: draft }
  for i, source in air {
    invariant identical(motion, total_motion(unfaded(air[..i]), self))

    if not source.has_faded() { motion += pull(source, self) }
  }

  @moved_by(motion)
}

fn Ring.moved_by(self, motion: Motion) -> Ring {
  Ring {
    x: @x + motion.x * tick_seconds,
    y: @y + motion.y * tick_seconds,
    radius: @radius + motion.radius * tick_seconds,
    steam: @steam * (1.0 - fade_rate * tick_seconds / @radius),
  }.confined()
}
