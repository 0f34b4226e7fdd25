// The puff that the player is leapfrogging with in a trial, and whose turn it is to go through.
import ./outline { Outline, rounded }
import ./procession { PuffId }
import ./run { Run }
import ./ring { Ring }
import ./threading { place_of }

// This is in meters along the tunnel.
const reach = 6.0

pub type Turn = puff | player

pub data Partner { id: PuffId, ring: Ring, turn: Turn }

// The puff that was last threaded, while it's within reach and the trial is still on.
pub fn Partner.of(run: Run, tick: Int) -> Partner? {
  spec is_on = run.event == :trial and not (run.ending is some(ending) and ending.tick < tick)
  claim match run.threadings.last_where(threading => threading.tick <= tick) {
    none => result is none
    some(last) => (result is not none)
        == (is_on
          and run.film.frames[tick].ring_of(last.puff) is some(ring)
          and not (ring.x - run.film.frames[tick].player.x).abs() > 6.0)
      and if result is some(partner) {
        partner.id == last.puff and (partner.turn == :puff) == (last.role == :inner)
      }
  }

  claim if result is some(partner) {
    identical(run.film.frames[tick].ring_of(partner.id), some(partner.ring))
  }

  if run.event != :trial or tick > (run.ending?.tick else tick) { return none }

  last = try run.threadings.last_where(threading => threading.tick <= tick)
  frame = run.film.frames[tick]
  ring = try frame.ring_of(last.puff)
  if (ring.x - frame.player.x).abs() > reach { return none }
  Partner { id: last.puff, ring, turn: if last.role == :inner { :puff } else { :player } }
}

// Tightening speeds a ring up, and widening slows it. The puff is `lead` centimeters ahead.
pub spec fn leads_toward(hint: Str, lead: Int) -> Bool {
  (if lead < -24 { hint.contains("widen") and not hint.contains("tighten") })
    and (if lead > 24 { hint.contains("tighten") and not hint.contains("widen") })
}

pub fn Partner.hint(self, player: Ring) -> Text {
  spec lead = rounded(@ring).x - rounded(player).x
  claim leads_toward(result, lead)
  claim result.starts_with("Your turn") == (@turn == :player and lead >= -24)
  claim result.starts_with("Its turn") == (@turn == :puff and lead <= 24)

  // A puff that has slipped past with no threading has to change sides before the turn is taken.
  match (@turn, place_of(Outline.of(@ring), Outline.of(player))) {
    (:player, :apart(:behind)) => "It's behind: widen to drop back"
    (:player, _) => "Your turn: tighten to go through it"
    (:puff, :apart(:ahead)) => "It's ahead: tighten to get past it"
    (:puff, _) => "Its turn: widen to let it through"
  }
}
