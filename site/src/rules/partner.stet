// The puff that the player is leapfrogging with in a trial, and whose turn it is to go through.
import ./procession { PuffId }
import ./race { Race }
import ./ring { Ring }

// This is in meters along the tunnel.
const reach = 6.0

pub table Turn | hint: Str {
  puff         | "Its turn: widen to let it through"
  player       | "Your turn: tighten to go through it"
}

pub data Partner { id: PuffId, ring: Ring, turn: Turn }

// The puff that was last threaded, while it's within reach and the trial is still on.
pub fn Partner.of(race: Race, tick: Int) -> Partner? {
  spec is_on = race.event == :trial and not (race.ending is some(ending) and ending.tick < tick)
  claim match race.threadings.last_where(threading => threading.tick <= tick) {
    none => result is none
    some(last) => (result is not none)
        == (is_on
          and race.film.frames[tick].ring_of(last.puff) is some(ring)
          and not (ring.x - race.film.frames[tick].player.x).abs() > 6.0)
      and if result is some(partner) {
        partner.id == last.puff and (partner.turn == :puff) == (last.role == :inner)
      }
  }

  if race.event != :trial or tick > (race.ending?.tick else tick) { return none }

  last = try race.threadings.last_where(threading => threading.tick <= tick)
  frame = race.film.frames[tick]
  ring = try frame.ring_of(last.puff)
  if (ring.x - frame.player.x).abs() > reach { return none }
  Partner { id: last.puff, ring, turn: if last.role == :inner { :puff } else { :player } }
}
