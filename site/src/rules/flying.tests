// Helpers that fly a trial.
import ./course { Course }
import ./partner { Partner }
import ./race { Race }
import ./steering { Steering }

pub fn tighten(_: Race) -> Steering { Steering { widen: -1.0 } }

// Widens while the latest threading was through a puff, and otherwise tightens.
pub fn seesaw(race: Race) -> Steering {
  Steering { widen: if race.threadings.last()?.role == :inner { 1.0 } else { -1.0 } }
}

// Seesaws, and also holds ↑ from the tick `from`.
pub fn seesaw_and_climb(race: Race, from: Int) -> Steering {
  Steering { ..seesaw(race), climb: if race.now.tick + 1 >= from { 1.0 } else { 0.0 } }
}

// In Primrose Hill, this lets a puff through on tick 234, and then goes over the top of it.
pub fn slip_past(race: Race) -> Steering {
  if race.now.tick < 234 { seesaw(race) } else { Steering { widen: -1.0, climb: 1.0 } }
}

// Widens while it's the marked puff's turn, and otherwise tightens.
pub fn take_turns(race: Race) -> Steering {
  Steering { widen: if Partner.of(race, race.now.tick)?.turn == :puff { 1.0 } else { -1.0 } }
}

// Flies on until the rings have run out, and calls the spare puff just before each tick in `calls`.
pub fn trial(course: Course, steer: fn(Race) -> Steering, calls: [Int] = []) -> Race {
  var race = Race(course, event: :trial)
  while not race.is_played_out() {
    if calls.has(race.now.tick + 1) { race.call_spare() }
    race.advance(steer(race))
  }

  race
}
