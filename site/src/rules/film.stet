// Every tick of a run so far. The page draws from this, both during the run and in its replay.
import ./procession { Procession, Puff }
import ./ring { Ring }

// The frame for a tick is at that index.
pub type Film { pub readonly frames: List<Procession> } where frames.size > 0

pub fn Film.new(take first: Procession) -> Film { Film { frames: [first] } }

pub fn Film.add(edit self, take frame: Procession) { @frames.push(frame) }

pub fn Film.last_tick(self) -> Int { @frames.size - 1 }

// The rings at a moment, which is counted in ticks. Blending two frames keeps slow motion smooth.
pub fn Film.at(self, moment: F64) -> Procession {
  tick = moment.floor().to_int_clamped(0, @last_tick())
  before = @frames[tick]
  after = @frames.get(tick + 1) else return before
  share = max(moment - F64(tick), 0.0)
  puffs = before.puffs.map(puff => {
    Puff { ..puff, ring: blend(puff.ring, after.ring_of(puff.id) else puff.ring, share) }
  })

  Procession { tick, player: blend(before.player, after.player, share), puffs }
}

fn blend(from: Ring, to: Ring, share: F64) -> Ring {
  Ring {
    x: from.x + (to.x - from.x) * share,
    y: from.y + (to.y - from.y) * share,
    radius: from.radius + (to.radius - from.radius) * share,
    steam: from.steam + (to.steam - from.steam) * share,
  }
}

// How fast a replay runs.
pub table Pace | label: Str | rate: F64 {
  half         | "½×"       | 0.5
  quarter      | "¼×"       | 0.25
  eighth       | "⅛×"       | 0.125
}
