import ./pilot
import ./ring { Ring }

fn flown(course: Course, steer: fn(Race) -> Steering) -> Race {
  var race = Race(course)
  while race.ending is none { race.advance(steer(race)) }
  race
}

test "the pilot can clear every gate and beat the engine in each tunnel" {
  race = flown(each(Course.all), pilot.steer)
  expect race.ending?.outcome == :beat_engine
  expect race.gates_cleared() == race.course.gates().size
}

test "a ring that nobody steers fades before the end" {
  expect flown(each(Course.all), _ => Steering {}).ending?.outcome == :faded
}

test "a ring that threads nothing fades before the end" {
  race = flown(each(Course.all), _ => Steering { widen: 1.0 })
  expect race.threadings.is_empty() and race.ending?.outcome == :faded
}

test "a threading adds steam, and a missed gate takes a quarter" {
  var race = Race(:kilsby)
  while race.arrivals.is_empty() {
    (steam, count) = (race.now.player.steam, race.threadings.size)
    race.advance(Steering { widen: -1.0 })
    gained = min(steam + 0.15 * F64(race.threadings.size - count), 1.0)
    expect race.now.player.steam.is_near(
      gained * if race.arrivals.is_empty() { 1.0 } else { 0.75 },
      0.002,
    )
  }

  expect race.threadings.size > 0 and race.gates_cleared() == 0
}

type Push = Int where -1 <= it <= 1

// Holds each pair of controls for half a second in turn, and then just tightens.
fn pushed(race: Race, pushes: [(Push, Push)]) -> Steering {
  (widen, climb) = pushes.get(race.now.tick / 30) else (-1, 0)
  Steering { widen: F64(widen), climb: F64(climb) }
}

// Looks back through the frames, to see if the player has just come wholly through this puff, or
// it through the player.
fn has_just_threaded(frames: [Procession], born: Int) -> Bool {
  var exit_lead = 0
  for i, frame in reverse frames {
    puff = frame.puffs.first_where(other => other.born == born) else return false
    (mine, its) = (Outline.of(frame.player), Outline.of(puff.ring))
    lead = mine.x - its.x
    if i == frames.size - 1 {
      if lead.abs() <= 24 { return false }
      exit_lead = lead
    } else if lead.abs() > 24 {
      return lead * exit_lead < 0
    } else if (mine.y - its.y).abs() + 24 > (mine.radius - its.radius).abs() {
      return false
    }
  }

  false
}

// This would also notice a ring that went through too fast to be seen inside.
test "a race counts just the threadings that a look back over its frames finds" (
  course: Course,
  pushes: List<(Push, Push)>,
) {
  race = flown(course, so_far => pushed(so_far, pushes))
  frames = race.film.frames
  var found = List<(Int, Int)>()
  for i, frame in frames {
    for puff in frame.puffs {
      if has_just_threaded(frames[..i + 1], puff.born) { found.push((frame.tick, puff.born)) }
    }
  }

  expect race.threadings.map(threading => (threading.tick, threading.puff)) == found
}

test "in a race, an unsteered ring and every puff go just where the air carries them" {
  frames = flown(each(Course.all), _ => Steering {}).film.frames
  for tick in 1..frames.size {
    (before, after) = (frames[tick - 1], frames[tick])
    air = before.air()
    expect after.tick == tick
    expect after.player == Ring { ..before.player.carried_by(air), steam: after.player.steam }
    for puff in before.puffs {
      carried = puff.ring.carried_by(air)
      expect after.puff_born(puff.born) == if carried.has_faded() { none } else { some(carried) }
    }
  }
}

test "threading a puff slings a ring along faster than it could go alone" {
  race = flown(:primrose, pilot.steer)
  frame = race.film.frames[race.threadings[1].tick]
  alone = frame.player.carried_by([frame.player]).x - frame.player.x
  threading = frame.player.carried_by(frame.air()).x - frame.player.x
  expect threading > alone * 1.2
}

test "a gate is judged on the first tick that the ring reaches it, as the ring is then" {
  race = flown(each(Course.all), pilot.steer)
  for arrival in race.arrivals {
    expect arrival.ring == Outline.of(race.film.frames[arrival.tick].player)
    expect Outline.of(race.film.frames[arrival.tick - 1].player).x < arrival.gate.x
  }
}
