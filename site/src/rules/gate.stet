// Hoops and signal posts, and why a ring misses one.
import ./outline { Centimeters, Outline, Radius, rounded, tightest }
import ./ring { Ring }

// A ring has to fit inside a hoop. A signal post throws two beams, and a ring needs its top in one
// and its bottom in the other.
pub table Kind | label: Str {
  hoop         | "Hoop"
  signal       | "Signal"
}

// `smallest` and `largest` are the radii that a ring can have if it's exactly at the height `y`.
pub data Gate { kind: Kind, x: Centimeters, y: Centimeters, smallest: Radius, largest: Radius }
  where smallest <= largest and (kind == :hoop) == (smallest == tightest)

pub table SizeFault | words: Str  | advice: Str {
  too_tight         | "too tight" | "widen"
  too_wide          | "too wide"  | "tighten"
}

pub table PositionFault | words: Str | advice: Str {
  too_low               | "too low"  | "climb"
  too_high              | "too high" | "dive"
}

// There's no way to write a miss that has no cause.
pub type Verdict =
  | cleared
  | wrong_size(SizeFault)
  | wrong_position(PositionFault)
  | both_wrong(SizeFault, PositionFault)

pub table Verdict.size_fault(self) -> SizeFault? {
  :wrong_size(fault) or :both_wrong(fault, _) => fault
  _ => none
}

pub table Verdict.position_fault(self) -> PositionFault? {
  :wrong_position(fault) or :both_wrong(_, fault) => fault
  _ => none
}

pub spec fn Gate.is_reached_by(self, ring: Ring) -> Bool { rounded(ring).x >= @x }

// What the player sees: whether a ring's top and bottom are inside the hoop, or in the two beams.
spec fn fits(gate: Gate, y: Int, radius: Int) -> Bool {
  (top, bottom) = (y + radius, y - radius)
  is_within = top <= gate.y + gate.largest and bottom >= gate.y - gate.largest
  reaches_beams = top >= gate.y + gate.smallest and bottom <= gate.y - gate.smallest
  radius >= tightest and is_within and (gate.kind == :hoop or reaches_beams)
}

// How far above or below the gate's middle a ring may be. It's negative if the size is wrong.
fn Gate.leeway(self, radius: Int) -> Int {
  match @kind {
    :hoop => @largest - radius
    :signal => min(@largest - radius, radius - @smallest)
  }
}

// The radius that has the most leeway.
pub fn Gate.best_radius(self) -> Int {
  match @kind {
    :hoop => @smallest
    :signal => (@smallest + @largest) / 2
  }
}

pub fn Gate.judge(self, ring: Outline) -> Verdict {
  spec some_height_would_do = any y: Int { fits(self, y, ring.radius) }
  spec some_size_would_do = any radius: Int { fits(self, ring.y, radius) }
  claim (result == :cleared) == fits(self, ring.y, ring.radius)
  claim (result.size_fault() is not none) == not some_height_would_do
  claim (result.position_fault() is not none)
    == (result != :cleared and (some_height_would_do or not some_size_would_do))

  // The player is never sent the wrong way.
  claim (result.size_fault() == :too_wide) == (ring.radius > @largest)
  claim if result.position_fault() == :too_high { ring.y > @y }
  claim if result.position_fault() == :too_low { ring.y < @y }

  offset = (ring.y - @y).abs()
  leeway = @leeway(ring.radius)
  size: SizeFault = if ring.radius > @largest { :too_wide } else { :too_tight }
  position: PositionFault = if ring.y > @y { :too_high } else { :too_low }

  // If any height or size would do, then the best one does.
  prove if leeway >= 0 { fits(self, @y, ring.radius) }
  prove if offset <= @leeway(@best_radius()) { fits(self, ring.y, @best_radius()) }

  if offset <= leeway { return :cleared }
  if leeway >= 0 { return :wrong_position(position) }
  if offset <= @leeway(@best_radius()) { return :wrong_size(size) }
  :both_wrong(size, position)
}

pub fn Verdict.words(self) -> Text {
  claim (self == :cleared) == (result == "cleared")
  claim result.contains("size") == (@size_fault() is not none)
  claim result.contains("position") == (@position_fault() is not none)

  match self {
    :cleared => "cleared"
    :wrong_size(size) => "missed on size: {size.words}"
    :wrong_position(position) => "missed on position: {position.words}"
    :both_wrong(size, position) => "missed on size and position: {size.words}, {position.words}"
  }
}
