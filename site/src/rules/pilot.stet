// A simple player, who shows how it's done behind the menu. It has only the player's own controls.
import ./outline { meters }
import ./partner { Partner }
import ./run { Run }
import ./ring { min_radius }
import ./steering { Aim, Steering }

// With nothing left to thread, this makes the steam last longer than the tightest ring does.
const cruising_radius = 0.7

// This lets a puff through, and leaves the ring quick to tighten again.
const open_radius = 2.0

pub fn steer(run: Run) -> Steering {
  aim = aim_for_gate(run) else aim_for_leap(run) else aim_for_puff(run)
  aim.steering_for(run.now.player)
}

// The next gate's middle, once it's so near that the ring has to start for it.
fn aim_for_gate(run: Run) -> Aim? {
  gate = try run.next_gate()
  player = run.now.player
  aim = Aim { y: meters(gate.y), radius: meters(gate.best_radius()) }
  approach = 3.0 + max((aim.y - player.y).abs() * 3.0, (aim.radius - player.radius).abs() * 4.5)
  if meters(gate.x) - player.x < approach { aim } else { none }
}

// In a trial, the pilot goes by whose turn it is.
fn aim_for_leap(run: Run) -> Aim? {
  partner = try Partner.of(run, run.now.tick)
  Aim { y: partner.ring.y, radius: if partner.turn == :puff { open_radius } else { min_radius } }
}

fn aim_for_puff(run: Run) -> Aim {
  player = run.now.player
  nearest = run.now.puffs.filter(puff => puff.ring.x > player.x - 0.3).min_by(puff => puff.ring.x)
    else return Aim { y: player.y, radius: cruising_radius }
  Aim { y: nearest.ring.y, radius: min_radius }
}
