// Helpers that fly a run by the rules alone, and the ways in which the tests steer.
import ./course { Course }
import ./event { Event }
import ./partner { Partner }
import ./run { Run }
import ./steering { Steering }

// Flies a new run until the rings have run out, unless `until` says when to stop. It calls the
// spare puff just before each tick in `calls`.
pub fn flown(
  event: Event,
  course: Course,
  steer: fn(Run) -> Steering,
  until: fn(Run) -> Bool = is_played_out,
  calls: [Int] = [],
) -> Run {
  var run = Run(course, event: event)
  while not until(run) {
    if calls.has(run.now.tick + 1) { run.call_spare() }
    run.advance(steer(run))
  }

  run
}

pub fn is_played_out(run: Run) -> Bool { run.is_played_out() }
pub fn has_ended(run: Run) -> Bool { run.ending is not none }

pub fn coast(_: Run) -> Steering { Steering {} }
pub fn tighten(_: Run) -> Steering { Steering { widen: -1.0 } }
pub fn widen(_: Run) -> Steering { Steering { widen: 1.0 } }
pub fn tighten_and_climb(run: Run) -> Steering { Steering { ..tighten(run), climb: 1.0 } }
pub fn tighten_and_dive(run: Run) -> Steering { Steering { ..tighten(run), climb: -1.0 } }
pub fn widen_and_climb(run: Run) -> Steering { Steering { ..widen(run), climb: 1.0 } }
pub fn widen_and_dive(run: Run) -> Steering { Steering { ..widen(run), climb: -1.0 } }

// In Primrose Hill, this goes through the first puff, and then opens up to let it back through.
pub fn shoot_and_widen(run: Run) -> Steering {
  if run.now.tick < 180 { tighten(run) } else { widen(run) }
}

// Widens while the latest threading was through a puff, and otherwise tightens.
pub fn seesaw(run: Run) -> Steering {
  if run.threadings.last()?.role == :inner { widen(run) } else { tighten(run) }
}

// Seesaws, and also holds ↑ from the tick `from`.
pub fn seesaw_and_climb(run: Run, from: Int) -> Steering {
  Steering { ..seesaw(run), climb: if run.now.tick + 1 >= from { 1.0 } else { 0.0 } }
}

// In Primrose Hill, this lets a puff through on tick 234, and then goes over the top of it.
pub fn slip_past(run: Run) -> Steering {
  if run.now.tick < 234 { seesaw(run) } else { tighten_and_climb(run) }
}

// Widens while it's the marked puff's turn, and otherwise tightens.
pub fn take_turns(run: Run) -> Steering {
  if Partner.of(run, run.now.tick)?.turn == :puff { widen(run) } else { tighten(run) }
}
