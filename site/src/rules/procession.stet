// The player's ring and the engine's, as they are on one tick.
import ./course { Course, is_puff_due, new_puff }
import ./outline { Outline, rounded }
import ./ring { Ring, roof, ticks_per_second, unfaded }
import ./threading { Passage, Place, Role }

// A puff is known by the tick on which it was born, which only a spare puff can share with another.
pub data PuffId { born: Int, is_spare: Bool = false }

// `passage` is how far the player's ring has got with threading this puff.
pub data Puff { id: PuffId, ring: Ring, passage: Passage = :spoiled }

pub data Procession { tick: Int, player: Ring, puffs: List<Puff> }

// `role` is the player's.
pub data Threading { tick: Int, puff: PuffId, role: Role }

// The engine has been puffing for this long when a run starts.
const lead_in_ticks: Int = 21 * ticks_per_second

// A spare puff appears this many meters ahead of the player's ring.
const spare_lead = 3.0

pub fn Procession.at_start(course: Course) -> Procession {
  claim result.tick == 0 and result.tells_puffs_apart()
  claim every puff in result.puffs { puff.passage == :spoiled and not puff.id.is_spare }

  // The player's ring isn't blown yet. A ring with no steam pulls on nothing.
  unblown = Ring { x: 0.0, y: roof / 2.0, radius: 1.0, steam: 0.0 }
  var procession = Procession { tick: -lead_in_ticks - 1, player: unblown, puffs: [] }
  while procession.tick < 0 {
    invariant procession.tick <= 0 and procession.tells_puffs_apart()
    invariant every puff in procession.puffs { puff.passage == :spoiled and not puff.id.is_spare }

    procession.drift()
    procession.renew_puffs(course)
  }

  procession.player = Ring { ..unblown, steam: 1.0 }
  procession
}

pub fn Procession.air(self) -> List<Ring> { [@player] + @puffs.map(puff => puff.ring) }

pub spec fn Procession.puff_rings(self) -> [Ring] { @puffs.map(puff => puff.ring) }

pub fn Procession.ring_of(self, id: PuffId) -> Ring? {
  @puffs.first_where(puff => puff.id == id)?.ring
}

// Moves every ring on by a tick.
pub fn Procession.drift(edit self) {
  // The same air, with every ring in it, carries the player's ring and each of the engine's.
  spec everyone = [old @player] + (old @puffs).map(puff => puff.ring)
  claim identical(@air(), everyone.map(ring => ring.carried_by(old @air())))
  claim identical(old @air(), everyone)

  // Each puff is still the one that it was.
  claim @tick == old @tick + 1 and @puffs.size == old @puffs.size
  claim every i, puff in @puffs {
    (puff.id, puff.passage) == ((old @puffs)[i].id, (old @puffs)[i].passage)
  }

  air = @air()
  @tick += 1
  @player = @player.carried_by(air)
  @puffs = @puffs.map(puff => Puff { ..puff, ring: puff.ring.carried_by(air) })
}

// The ring that the engine blows on this tick, if there is one.
pub spec fn Procession.newborn(self, course: Course) -> [Ring] {
  if is_puff_due(@tick) { [course.puff(@tick)] } else { [] }
}

proof fn unfaded_puffs(puffs: [Puff]) {
  claim identical(
    puffs.filter(puff => not puff.ring.has_faded()).map(puff => puff.ring),
    unfaded(puffs.map(puff => puff.ring)),
  )

  if puffs.size > 0 { unfaded_puffs(puffs[..puffs.size - 1]) }
}

// The spare puff, if it's due on this tick. It's 3 m ahead, and as level with the player as fits.
pub spec fn Procession.newborn_spare(self, due: Int?) -> [Ring] {
  y = min(max(@player.y, 1.5), 5.5)
  if due == @tick { [Ring { x: @player.x + 3.0, y, radius: 1.5, steam: 0.5 }] } else { [] }
}

// Whether there's no spare puff here but the one that was due. No two share an id, so that's one.
pub spec fn Procession.has_no_spare_in_air_but(self, due: Int?) -> Bool {
  @tells_puffs_apart() and every puff in @puffs { not puff.id.is_spare or due == puff.id.born }
}

// Drops the puffs that have faded, and adds the engine's next and then the spare, if they're due.
pub fn Procession.renew_puffs(edit self, course: Course, spare_tick: Int? = none) {
  claim identical(
    @puff_rings(),
    unfaded(old @puff_rings()) + @newborn(course) + @newborn_spare(spare_tick),
  )
  claim if old @tells_puffs_apart() and every puff in old @puffs { puff.id.born < @tick } {
    @carries_on_from(old self)
  }

  claim every puff in @puffs {
    not puff.id.is_spare
      or spare_tick == puff.id.born
      or any other in old @puffs { other.id == puff.id }
  }

  proof unfaded_puffs(@puffs)
  @puffs.retain(puff => not puff.ring.has_faded())
  if is_puff_due(@tick) {
    @puffs.push(Puff { id: PuffId { born: @tick }, ring: course.puff(@tick) })
  }

  if spare_tick == @tick {
    ring = new_puff(@player.x + spare_lead, @player.y).confined()
    @puffs.push(Puff { id: PuffId { born: @tick, is_spare: true }, ring })
  }
}

// Brings each puff's passage up to date, and returns the threadings that this completes.
pub fn Procession.follow_passages(edit self) -> List<Threading> {
  claim result == (old @puffs).filter_map(puff => puff.threading_by(old @player, old @tick))

  claim identical(@puff_rings(), old @puff_rings())

  claim if old @tells_puffs_apart() { @has_followed(old self, result) }

  // Nothing is left to be counted a second time.
  claim every puff in @puffs { puff.threading_by(@player, @tick) is none }

  threadings = @puffs.filter_map(puff => puff.threading_by(@player, @tick))
  @puffs = @puffs.map(puff => puff.followed_by(@player))
  threadings
}

fn Puff.place_of(self, player: Ring) -> Place {
  threading.place_of(Outline.of(player), Outline.of(@ring))
}

fn Puff.threading_by(self, player: Ring, tick: Int) -> Threading? {
  Threading { tick, puff: @id, role: try threading.completed(@passage, @place_of(player)) }
}

fn Puff.followed_by(self, player: Ring) -> Puff {
  Puff { ..self, passage: threading.next(@passage, @place_of(player)) }
}

// Whether no puff can be taken for another, or for one that's still to be born.
pub spec fn Procession.tells_puffs_apart(self) -> Bool {
  @puffs.all_distinct(puff => puff.id) and every puff in @puffs { puff.id.born <= @tick }
}

// Where the player's ring is beside a puff. One that's unborn or gone can't be gone into or out of.
pub spec fn Procession.place_beside(self, id: PuffId) -> Place {
  puff = @puffs.first_where(other => other.id == id) else return :abreast
  threading.place_of(rounded(@player), rounded(puff.ring))
}

pub spec fn Procession.passage_through(self, id: PuffId) -> Passage {
  @puffs.first_where(puff => puff.id == id)?.passage else :spoiled
}

// Whether the puffs that are left have kept their passages, and a new one has taken over nobody's.
pub spec fn Procession.carries_on_from(self, before: Procession) -> Bool {
  @tells_puffs_apart() and every puff in @puffs { puff.passage == before.passage_through(puff.id) }
}

// Whether every passage has been taken on from `before` to where the rings are now, and `found` has
// each one that this completes, once.
pub spec fn Procession.has_followed(self, before: Procession, found: [Threading]) -> Bool {
  @tells_puffs_apart()
    and @puffs.map(puff => puff.id) == before.puffs.map(puff => puff.id)
    and found.all_distinct(one => one.puff)
    and every id: PuffId {
      @passage_through(id) == threading.next(before.passage_through(id), @place_beside(id))
    }
    and every one: Threading {
      found.has(one)
        == (one.tick == @tick
          and threading.completed(before.passage_through(one.puff), @place_beside(one.puff))
            == one.role)
    }
}
