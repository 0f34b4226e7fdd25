// A whole run as a braid. Each ring is a strand, whose height is its rank in the procession, so
// two strands cross wherever one ring overtakes another.
import ./film { Film }
import ./procession { Procession, PuffId }
import ./ring { Ring, faintest_steam }

const ticks_per_point = 4

// Rings slide past each other over this many meters, and a new one makes room over this many ticks.
const crossing_length = 2.4
const arrival_ticks = 45.0

// A strand's points are a tick and a rank.
pub type Strand = List<(Int, F64)>

pub data Braid { player: Strand, puffs: Map<PuffId, Strand> }

pub fn Braid.of(film: Film) -> Braid {
  var player = List<(Int, F64)>(), puffs = Map<PuffId, Strand>()
  for frame in film.frames {
    if frame.tick % ticks_per_point != 0 { continue }
    player.push((frame.tick, rank_of(frame.player, frame)))
    for puff in frame.puffs {
      puffs.get_or_insert(puff.id, []).push((frame.tick, rank_of(puff.ring, frame)))
    }
  }

  Braid { player, puffs }
}

pub fn Braid.last_rank(self) -> F64 {
  var last = 0.0
  for strand in @puffs.values() + [@player] {
    for (_, rank) in strand { last = max(last, rank) }
  }

  last
}

// How many rings are ahead of this one. One that's close by, new or nearly gone counts in part,
// which keeps the strands smooth.
pub fn rank_of(ring: Ring, frame: Procession) -> F64 {
  var rank = share_ahead(frame.player, ring)
  for puff in frame.puffs {
    arrived = eased(F64(frame.tick - puff.id.born) / arrival_ticks)
    remaining = eased((puff.ring.steam - faintest_steam) / 0.005)
    rank += share_ahead(puff.ring, ring) * arrived * remaining
  }

  rank
}

fn share_ahead(other: Ring, ring: Ring) -> F64 {
  if other == ring { 0.0 } else { eased(0.5 + (other.x - ring.x) / crossing_length) }
}

fn eased(progress: F64) -> F64 {
  share = progress.clamp(0.0, 1.0)
  share * share * (3.0 - 2.0 * share)
}
