// The tunnels, with their gates and their engines.
import ./gate { Gate }
import ./outline { tightest }
import ./ring { Ring, roof, tick_seconds }

// The engine's chimney starts this many meters ahead of the player.
pub const head_start = 44.0

// The line of puffs rises and falls by `weave` meters.
pub table Course | title: Str      | length: F64 | engine_speed: F64 | weave: F64 {
  primrose       | "Primrose Hill" | 200.0       | 5.2               | 0.7
  kilsby         | "Kilsby"        | 250.0       | 5.3               | 1.1
  severn         | "Severn"        | 290.0       | 5.3               | 1.4
  woodhead       | "Woodhead"      | 340.0       | 5.35              | 1.7
}

pub fn Course.gates(self) -> [Gate] {
  claim every later, gate in result {
    every earlier in 0..later { result[earlier].x < gate.x }
  }

  match self {
    :primrose => primrose_gates
    :kilsby => kilsby_gates
    :severn => severn_gates
    :woodhead => woodhead_gates
  }
}

const primrose_gates = [
  hoop(50, 350, 140),
  signal(95, 350, 115, 240),
  hoop(135, 460, 130),
  signal(175, 330, 100, 210),
]

const kilsby_gates = [
  hoop(42, 470, 125),
  signal(80, 330, 130, 235),
  hoop(118, 200, 120),
  signal(156, 430, 90, 185),
  hoop(192, 300, 110),
  signal(226, 360, 140, 240),
]

const severn_gates = [
  signal(40, 400, 100, 190),
  hoop(74, 170, 110),
  hoop(98, 520, 110),
  signal(136, 300, 150, 240),
  signal(170, 480, 70, 150),
  hoop(204, 250, 100),
  signal(238, 380, 140, 225),
  hoop(268, 540, 100),
]

const woodhead_gates = [
  hoop(38, 540, 100),
  signal(68, 280, 150, 230),
  hoop(96, 150, 95),
  signal(128, 470, 80, 150),
  hoop(160, 350, 90),
  signal(180, 350, 165, 240),
  hoop(200, 350, 90),
  signal(240, 210, 100, 170),
  hoop(278, 560, 90),
  signal(314, 380, 150, 220),
]

// A ring that's in daylight has reached every gate.
pub proof fn gates_are_inside(course: Course, ring: Ring) {
  claim if ring.x >= course.length {
    every gate in course.gates() { gate.is_reached_by(ring) }
  }
}

// A gate's distance is in meters, and the rest in centimeters.
fn hoop(distance: Int, y: Int, opening: Int) -> Gate {
  Gate { kind: :hoop, x: distance * 100, y, smallest: tightest, largest: opening }
}

fn signal(distance: Int, y: Int, smallest: Int, largest: Int) -> Gate {
  Gate { kind: :signal, x: distance * 100, y, smallest, largest }
}

// A moment is a number of ticks, which needn't be whole.
pub fn Course.chimney_x(self, moment: F64) -> F64 {
  head_start + @engine_speed * moment * tick_seconds
}

// The engine puffs on these ticks of each bar. Two come close together, so that they leapfrog.
const bar_ticks = 500
const puff_ticks = [0, 70, 330]

pub fn is_puff_due(tick: Int) -> Bool { puff_ticks.has(tick.floor_mod(bar_ticks)) }

// How many puffs the engine blows from a run's start until just before this tick.
pub fn puff_number(tick: Int) -> Int {
  tick.floor_div(bar_ticks) * puff_ticks.size
    + puff_ticks.count(due => due < tick.floor_mod(bar_ticks))
}

// The ring that the engine would blow on this tick.
pub fn Course.puff(self, tick: Int) -> Ring {
  // The height changes twice in a bar, so the two puffs of a pair are level.
  swing = (F64(tick.floor_div(bar_ticks / 2)) * 2.2).sin()
  new_puff(@chimney_x(F64(tick)), roof / 2.0 + @weave * swing)
}

pub fn new_puff(x: F64, y: F64) -> Ring { Ring { x, y, radius: 1.5, steam: 0.5 } }
