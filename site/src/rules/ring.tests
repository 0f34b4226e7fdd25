pub type Percent = Int where 0 <= it <= 100

// A ring anywhere in ten meters of tunnel, of any size and strength.
pub data Sample { along: Percent, up: Percent, size: Percent, steam: Percent }

fn between(low: F64, high: F64, percent: Percent) -> F64 {
  low + (high - low) * F64(percent) / 100.0
}

pub fn Sample.ring(self) -> Ring {
  Ring {
    x: between(0.0, 10.0, @along),
    y: between(0.0, roof, @up),
    radius: between(min_radius, max_radius, @size),
    steam: between(faintest_steam, 1.0, @steam),
  }.confined()
}

fn ring_at(x: F64, radius: F64) -> Ring { Ring { x, y: 3.5, radius, steam: 0.6 } }

fn advanced(air: [Ring]) -> List<Ring> { air.map(ring => ring.carried_by(air)) }

test "a tighter ring is faster, and fades sooner" {
  radius = F64(each(5..24)) / 10.0
  tight = advanced([ring_at(0.0, radius)])[0]
  wide = advanced([ring_at(0.0, radius + 0.1)])[0]
  expect tight.x > wide.x and tight.steam < wide.steam
}

test "the ring in front widens, and the one behind narrows" {
  air = advanced([ring_at(0.0, 1.4), ring_at(1.5, 1.4)])
  expect air[0].radius < 1.4 < air[1].radius
}

test "two rings that are left alone take turns passing through each other" {
  var air: List<Ring> = [ring_at(0.0, 1.4), ring_at(1.5, 1.4)]
  var leader = 1, turns = 0
  for _ in 0..10 * ticks_per_second {
    air = advanced(air)
    chaser = 1 - leader
    if air[chaser].x > air[leader].x {
      expect air[chaser].radius + 0.5 < air[leader].radius
      leader = chaser
      turns += 1
    }
  }

  expect turns >= 4
}

test "whatever impulse one ring gives another, it loses itself" (first: Sample, second: Sample) {
  (a, b) = (first.ring(), second.ring())
  expect (a.steam * pull(b, a).radius + b.steam * pull(a, b).radius).abs() < 1e-9
}

// Only the player's ring ever has more than half its steam, so a law could tell it by that.
test "a ring pulls in proportion to its steam, and is pulled regardless of it" (
  first: Sample,
  second: Sample,
) {
  (source, target) = (first.ring(), second.ring())
  full = pull(Ring { ..source, steam: 1.0 }, Ring { ..target, steam: 1.0 })
  error = pull(source, target) - full * source.steam
  expect error.x.abs() + error.y.abs() + error.radius.abs() < 1e-9
}

test "every ring fades slowly, and stays in the tunnel" (samples: List<Sample>) {
  before = samples.map(sample => sample.ring())
  for i, ring in advanced(before) {
    expect before[i].steam * 0.998 < ring.steam < before[i].steam
    expect min_radius <= ring.radius <= max_radius
    expect ring.bottom() >= 0.0 and ring.top() <= roof + 1e-9
  }
}
