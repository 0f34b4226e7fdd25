// Helpers that fly a trial.
import ./course { Course }
import ./partner { Partner }
import ./run { Run }
import ./steering { Steering }

pub fn tighten(_: Run) -> Steering { Steering { widen: -1.0 } }

// Widens while the latest threading was through a puff, and otherwise tightens.
pub fn seesaw(run: Run) -> Steering {
  Steering { widen: if run.threadings.last()?.role == :inner { 1.0 } else { -1.0 } }
}

// Seesaws, and also holds ↑ from the tick `from`.
pub fn seesaw_and_climb(run: Run, from: Int) -> Steering {
  Steering { ..seesaw(run), climb: if run.now.tick + 1 >= from { 1.0 } else { 0.0 } }
}

// In Primrose Hill, this lets a puff through on tick 234, and then goes over the top of it.
pub fn slip_past(run: Run) -> Steering {
  if run.now.tick < 234 { seesaw(run) } else { Steering { widen: -1.0, climb: 1.0 } }
}

// Widens while it's the marked puff's turn, and otherwise tightens.
pub fn take_turns(run: Run) -> Steering {
  Steering { widen: if Partner.of(run, run.now.tick)?.turn == :puff { 1.0 } else { -1.0 } }
}

// Flies on until the rings have run out, and calls the spare puff just before each tick in `calls`.
pub fn trial(course: Course, steer: fn(Run) -> Steering, calls: [Int] = []) -> Run {
  var run = Run(course, event: :trial)
  while not run.is_played_out() {
    if calls.has(run.now.tick + 1) { run.call_spare() }
    run.advance(steer(run))
  }

  run
}
