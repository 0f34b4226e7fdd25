import ./flying { coast, flown, has_ended, tighten, widen_and_climb }
import ./pilot
import ./score { RaceScore }
import ./steering { Steering }

fn goals_met(steer: fn(Run) -> Steering) -> (List<Goal>, Int) {
  run = flown(:race, :primrose, so_far => {
    expect RaceScore.of(so_far) is none
    steer(so_far)
  }, until: has_ended)

  (Goal.all.filter(goal => goal.is_met_by(run)), RaceScore.of(run)?.stars else 0)
}

test "a star is earned for each goal that's met" {
  expect goals_met(pilot.steer) == ([:escape, :clear_gates, :beat_engine], 3)
  expect goals_met(tighten) == ([:escape, :beat_engine], 2)
  expect goals_met(coast) == ([], 0)
}

test "one missed gate costs the star for clearing them all" {
  run = flown(:race, :primrose, so_far => {
    if so_far.arrivals.size < 3 { pilot.steer(so_far) } else { tighten(so_far) }
  })

  expect run.gates_cleared() == 3
  expect Goal.all.filter(goal => goal.is_met_by(run)) == [:escape, :beat_engine]
}

test "a ring that dawdles after the last gate loses to the engine" {
  met = goals_met(run => {
    if run.next_gate() is none { widen_and_climb(run) } else { pilot.steer(run) }
  })

  expect met == ([:escape, :clear_gates], 2)
}

test "a trial's third star is for 50 points, and the engine doesn't matter" {
  (outcome, is_clean, points, stars) = each(
    (Outcome.beat_engine, true, 49, 2),
    (Outcome.followed_engine, true, 50, 3),
    (Outcome.followed_engine, false, 50, 2),
    (Outcome.beat_engine, false, 0, 1),
    (Outcome.faded, true, 200, 0),
  )
  finish = Finish { outcome, is_clean, points }
  expect goals_of(:trial).count(goal => goal.is_met_at(finish)) == stars
}
