// A simple player, who shows how it's done behind the menu. It has only the player's own controls.
import ./outline { meters }
import ./partner { Partner }
import ./race { Race }
import ./ring { min_radius }
import ./steering { Aim, Steering }

// With nothing left to thread, this makes the steam last longer than the tightest ring does.
const cruising_radius = 0.7

// This lets a puff through, and leaves the ring quick to tighten again.
const open_radius = 2.0

pub fn steer(race: Race) -> Steering {
  aim = aim_for_gate(race) else aim_for_leap(race) else aim_for_puff(race)
  aim.steering_for(race.now.player)
}

// The next gate's middle, once it's so near that the ring has to start for it.
fn aim_for_gate(race: Race) -> Aim? {
  gate = try race.next_gate()
  player = race.now.player
  aim = Aim { y: meters(gate.y), radius: meters(gate.best_radius()) }
  run_up = 3.0 + max((aim.y - player.y).abs() * 3.0, (aim.radius - player.radius).abs() * 4.5)
  if meters(gate.x) - player.x < run_up { aim } else { none }
}

// In a trial, the pilot goes by whose turn it is.
fn aim_for_leap(race: Race) -> Aim? {
  partner = try Partner.of(race, race.now.tick)
  Aim { y: partner.ring.y, radius: if partner.turn == :puff { open_radius } else { min_radius } }
}

fn aim_for_puff(race: Race) -> Aim {
  player = race.now.player
  nearest = race.now.puffs.filter(puff => puff.ring.x > player.x - 0.3).min_by(puff => puff.ring.x)
    else return Aim { y: player.y, radius: cruising_radius }
  Aim { y: nearest.ring.y, radius: min_radius }
}
