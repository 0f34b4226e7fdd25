import ./flying {
  coast, flown, has_ended, seesaw, shoot_and_widen, tighten, tighten_and_climb, tighten_and_dive,
  widen, widen_and_dive,
}
import ./leap { longest_chain, points_of }
import ./partner { Partner }
import ./pilot
import ./procession { PuffId }
import ./ring { Ring }
import ./threading { Role }

test "the pilot can clear every gate and beat the engine in each tunnel" {
  run = flown(:race, each(Course.all), pilot.steer)
  expect run.ending?.outcome == :beat_engine
  expect run.gates_cleared() == run.course.gates().size
}

test "a ring that nobody steers fades before the end" {
  expect flown(:race, each(Course.all), coast).ending?.outcome == :faded
}

test "a ring that threads nothing fades before the end" {
  run = flown(:race, each(Course.all), widen)
  expect run.threadings.is_empty() and run.ending?.outcome == :faded
}

test "a threading adds steam, and a missed gate takes a quarter" {
  var run = Run(:kilsby)
  while run.arrivals.is_empty() {
    (steam, count) = (run.now.player.steam, run.threadings.size)
    run.advance(tighten(run))
    gained = min(steam + 0.15 * F64(run.threadings.size - count), 1.0)
    expect run.now.player.steam.is_near(
      gained * if run.arrivals.is_empty() { 1.0 } else { 0.75 },
      0.002,
    )
  }

  expect run.threadings.size > 0 and run.gates_cleared() == 0
}

type Push = Int where -1 <= it <= 1

// Holds each pair of controls for half a second in turn, and then just tightens.
fn pushed(run: Run, pushes: [(Push, Push)]) -> Steering {
  (widen, climb) = pushes.get(run.now.tick / 30) else (-1, 0)
  Steering { widen: F64(widen), climb: F64(climb) }
}

// Looks back through the frames, to see if the player has just come wholly through this puff, or
// it through the player. If so, it returns the player's role.
fn role_just_played(frames: [Procession], id: PuffId) -> Role? {
  var exit_lead = 0, role: Role? = none
  for i, frame in reverse frames {
    puff = try frame.puffs.first_where(other => other.id == id)
    (mine, its) = (Outline.of(frame.player), Outline.of(puff.ring))
    lead = mine.x - its.x
    if i == frames.size - 1 {
      if lead.abs() <= 24 { return none }
      exit_lead = lead
    } else if lead.abs() > 24 {
      if lead * exit_lead > 0 { return none }
      return role else panic("a ring went past another too fast to be seen beside it")
    } else if (mine.y - its.y).abs() + 24 > (mine.radius - its.radius).abs() {
      return none
    } else {
      role = if mine.radius < its.radius { :inner } else { :outer }
    }
  }

  none
}

fn looked_back(frames: [Procession]) -> List<Threading> {
  var found = List<Threading>()
  for tick, frame in frames {
    for puff in frame.puffs {
      role = role_just_played(frames[..tick + 1], puff.id) else continue
      found.push(Threading { tick, puff: puff.id, role })
    }
  }

  found
}

test "a race counts just the threadings that a look back over its frames finds" (
  course: Course,
  pushes: List<(Push, Push)>,
) {
  run = flown(:race, course, so_far => pushed(so_far, pushes), until: has_ended)
  expect run.threadings == looked_back(run.film.frames)
}

// Random steering seldom lets a puff through, so this shoots the first one and then opens up.
test "a puff that comes back through the player's ring is a threading too, and adds steam" {
  run = flown(:race, :primrose, shoot_and_widen, until: has_ended)

  frames = run.film.frames
  first = frames[0].puffs[0].id
  expect run.threadings.map(found => (found.puff, found.role)) == [(first, :inner), (first, :outer)]
  expect run.threadings == looked_back(frames)

  tick = run.threadings[1].tick
  expect frames[tick - 1].player.steam < 0.9 and frames[tick].player.steam == 1.0
}

test "in a race, an unsteered ring and every puff go just where the air carries them" {
  frames = flown(:race, each(Course.all), coast, until: has_ended).film.frames
  for tick in 1..frames.size {
    (before, after) = (frames[tick - 1], frames[tick])
    air = before.air()
    expect after.tick == tick
    expect after.player == Ring { ..before.player.carried_by(air), steam: after.player.steam }
    for puff in before.puffs {
      carried = puff.ring.carried_by(air)
      expect after.ring_of(puff.id) == if carried.has_faded() { none } else { some(carried) }
    }
  }
}

test "threading a puff slings a ring along faster than it could go alone" {
  run = flown(:race, :primrose, pilot.steer)
  frame = run.film.frames[run.threadings[1].tick]
  alone = frame.player.carried_by([frame.player]).x - frame.player.x
  threading = frame.player.carried_by(frame.air()).x - frame.player.x
  expect threading > alone * 1.2
}

test "a gate is judged on the first tick that the ring reaches it, as the ring is then" {
  run = flown(:race, each(Course.all), pilot.steer)
  for arrival in run.arrivals {
    expect arrival.ring == Outline.of(run.film.frames[arrival.tick].player)
    expect Outline.of(run.film.frames[arrival.tick - 1].player).x < arrival.gate.x
  }
}

test "a ring that passed two gates in one tick would be judged at both, and spill steam at a miss" {
  var now = Procession {
    tick: 7,
    player: Ring { x: 95.0, y: 3.5, radius: 1.0, steam: 1.0 },
    puffs: [],
  }

  var arrivals = List<Arrival>()
  judge_gates(:primrose, edit now, edit arrivals)
  expect arrivals.map(arrival => arrival.verdict()) == [:cleared, :wrong_size(:too_tight)]
  expect now.player.steam == 0.75
}

// The chimney has 156 m to go at 5.2 m/s, which takes just 30 seconds.
test "the engine wins a dead heat, and daylight counts even on the last of the steam" {
  (tick, x, steam, outcome) = each(
    (1799, 200.0, 1.0, some(Outcome.beat_engine)),
    (1800, 200.0, 1.0, some(Outcome.followed_engine)),
    (1799, 200.0, 0.1, some(Outcome.beat_engine)),
    (1799, 199.99, 0.149, some(Outcome.faded)),
    (1799, 199.99, 0.15, none),
  )
  now = Procession { tick, player: Ring { x, y: 3.5, radius: 1.0, steam }, puffs: [] }
  expect ending_at(:primrose, now)?.outcome == outcome
}

test "a ring that fades inside a puff doesn't tow it" {
  run = flown(:race, :woodhead, _ => Steering { climb: 1.0 })
  expect run.ending == Ending { tick: 906, outcome: :faded }
  expect run.film.frames[906].player.x.is_near(73.33, 0.005)
  expect run.threadings.is_empty() and run.gates_cleared() == 0

  puff = run.now.ring_of(PuffId { born: -1170 }) else panic("that puff outlasts the film")
  expect run.now.tick == 1036
  expect puff.x.is_near(79.61, 0.005) and puff.radius.is_near(2.31, 0.005)
}

test "a ring that fades in the open after the finish pulls on no puff either" {
  run = flown(:race, :severn, so_far => {
    if so_far.now.tick < 2310 { pilot.steer(so_far) } else { tighten(so_far) }
  })

  before = run.film.frames.first_where(frame => frame.player.has_faded()) else panic("it fades")
  expect run.ending?.outcome == :beat_engine and before.tick > (run.ending?.tick else 0)

  puffs = before.puffs.map(puff => puff.ring)
  after = run.film.frames[before.tick + 1].puffs.map(puff => puff.ring)
  expect after == puffs.map(ring => ring.carried_by(puffs))
}

// The camera follows the player's ring, which covers 5 cm a tick on the draft alone.
test "a faded ring drifts on smoothly to the end of the run-out" {
  steering = Steering { widen: each(0.0, 1.0), climb: each(-1.0, 0.0, 1.0) }
  run = flown(:race, each(Course.all), _ => steering)
  end = run.ending else panic("a race that's played out has ended")
  expect end.outcome == :faded

  xs = run.film.frames.map(frame => frame.player.x)
  for tick in end.tick + 1..xs.size {
    (step, last_step) = (xs[tick] - xs[tick - 1], xs[tick - 1] - xs[tick - 2])
    expect step > 0.0 and step.is_near(last_step, 0.015)
  }
}

// A change to any of these would make the players' saved times unfair.
test "a race that's flown by held keys comes out as it always has" {
  (course, steer, tick, outcome, threadings, cleared) = each(
    (Course.primrose, tighten, 1781, Outcome.beat_engine, 16, 1),
    (Course.kilsby, tighten_and_climb, 970, Outcome.faded, 0, 0),
    (Course.severn, coast, 1845, Outcome.faded, 3, 0),
    (Course.woodhead, widen_and_dive, 2408, Outcome.faded, 0, 0),
  )
  run = flown(:race, course, steer)
  expect run.ending == Ending { tick, outcome }
  expect (run.threadings.size, run.gates_cleared()) == (threadings, cleared)
}

test "a ring that only tightens makes no leap in a trial, and fades" {
  run = flown(:trial, :primrose, tighten)
  expect run.threadings.map(threading => threading.tick) == [184, 527, 538, 553]
  expect run.leaps().is_empty()
  expect run.ending == Ending { tick: 1096, outcome: :faded }
  expect run.film.frames[1096].player.x.is_near(95.03, 0.005)
}

test "a ring that seesaws in Primrose Hill's trial makes one chain of six leaps" {
  run = flown(:trial, :primrose, seesaw)
  expect run.threadings[0].tick == 184
  expect run.leaps().map(leap => (leap.threading.tick, leap.link))
    == [(234, 1), (292, 2), (350, 3), (410, 4), (472, 5), (533, 6)]
  expect run.ending == Ending { tick: 2952, outcome: :faded }
}

test "a ring that seesaws gets out of Severn's trial, though every gate ends its chains" {
  run = flown(:trial, :severn, seesaw)
  leaps = run.leaps()
  expect (run.arrivals[0].tick, run.gates_cleared()) == (469, 0)
  expect (leaps[5].threading.tick, leaps[5].threading.puff, leaps[5].points())
    == (473, leaps[4].threading.puff, 1)
  expect run.ending == Ending { tick: 3880, outcome: :followed_engine }
  expect (run.threadings.size, leaps.size, longest_chain(leaps), points_of(leaps))
    == (61, 53, 8, 147)
}

test "a race has no leaps, though the rings swap roles" {
  run = flown(:race, :primrose, seesaw)
  expect run.threadings[..2].map(threading => threading.role) == [:inner, :outer]
  expect run.leaps().is_empty()
}

// Random steering seldom leaps, so a tenth of a second of it comes between spells of seesawing.
test "a trial's steam and points go as they would for someone who kept count tick by tick" (
  course: Course,
  pushes: List<(Push, Push)>,
  call: u8?,
) {
  var run = Run(course, event: :trial)
  var last_roles = Map<PuffId, Role>(), chains = Map<PuffId, Int>(), points = 0
  while run.ending is none {
    // Every tenth tick takes in all those on which the engine puffs.
    if call is some(tenths) and run.now.tick + 1 == 10 * Int(tenths) { run.call_spare() }
    steering = if run.now.tick % 30 < 6 { pushed(run, pushes) } else { seesaw(run) }
    steered = steering.applied_to(run.now.player)
    var steam = steered.carried_by([steered] + run.now.puffs.map(puff => puff.ring)).steam
    (threaded, reached) = (run.threadings.size, run.arrivals.size)
    run.advance(steering)

    for threading in run.threadings[threaded..] {
      if last_roles.get(threading.puff) is some(last) and last != threading.role {
        chain = (chains.get(threading.puff) else 0) + 1
        chains[threading.puff] = chain
        points += min(chain, 5)
        steam = min(steam + 0.15, 1.0)
      } else {
        chains[threading.puff] = 0
      }

      last_roles[threading.puff] = threading.role
    }

    if run.arrivals.get(reached) is some(arrival) and arrival.verdict() != :cleared {
      chains = Map()
      steam *= 0.75
    }

    expect run.now.player.steam.is_near(steam, 1e-12)
    if run.threadings.size > threaded { expect points_of(run.leaps()) == points }
  }

  expect run.threadings == looked_back(run.film.frames)
  while not run.is_played_out() { run.advance(seesaw(run)) }
  expect points_of(run.leaps()) == points
}

fn spare(born: Int) -> PuffId { PuffId { born, is_spare: true } }

test "the spare puff appears 3 m ahead, and going through it is no leap and adds no steam" {
  run = flown(:trial, :primrose, tighten, calls: [30])
  frames = run.film.frames
  puff = frames[30].ring_of(spare(30)) else panic("it was called for this tick")
  expect frames[30].player.x.round_to(2) == 3.22
  expect (puff.x.round_to(2), puff.y.round_to(2), puff.radius, puff.steam) == (6.22, 3.5, 1.5, 0.5)
  expect run.threadings[0] == Threading { tick: 70, puff: spare(30), role: :inner }
  expect frames[70].player.steam < frames[69].player.steam
  expect run.ending == Ending { tick: 1057, outcome: :faded }
  expect run.threadings.size == 5 and run.leaps().is_empty()
}

test "a ring that seesaws with the spare puff gets out of Primrose Hill's trial" {
  run = flown(:trial, :primrose, seesaw, calls: [10])
  leaps = run.leaps()
  expect run.threadings[0] == Threading { tick: 49, puff: spare(10), role: :inner }
  expect Partner.of(run, 49)?.id == spare(10)
  expect leaps[..6].map(leap => (leap.threading.tick, leap.threading.puff.is_spare))
    == [(98, true), (146, true), (198, true), (250, true), (296, true), (300, false)]
  expect [98, 146, 198, 250, 296, 300].map(tick => points_of(run.leaps_by(tick)))
    == [1, 3, 6, 10, 15, 16]
  expect run.ending == Ending { tick: 2787, outcome: :followed_engine }
  expect (run.threadings.size, leaps.size, longest_chain(leaps), points_of(leaps))
    == (80, 75, 30, 298)
  expect run.gates_cleared() == 1
  expect [9.0, 9.9, 10.0].map(moment => run.film.at(moment).ring_of(spare(10)) is not none)
    == [false, false, true]
}

test "the spare puff is shifted just enough to fit under the roof, or over the floor" {
  (steer, ring_y, puff_y) = each((tighten_and_climb, 6.5, 5.5), (tighten_and_dive, 0.5, 1.5))
  frame = flown(:trial, :primrose, steer, calls: [90]).film.frames[90]
  puff = frame.ring_of(spare(90)) else panic("it was called for this tick")
  expect (frame.player.y.round_to(2), puff.y, puff.x.round_to(2)) == (ring_y, puff_y, 13.03)
}

test "a second call does nothing, and nor does one in the run-out or in a race" {
  expect flown(:trial, :primrose, tighten, calls: [30, 31, 600]).film.frames
    == flown(:trial, :primrose, tighten, calls: [30]).film.frames

  // This ring fades on tick 1096.
  expect flown(:trial, :primrose, tighten, calls: [1097, 1150]).film.frames
    == flown(:trial, :primrose, tighten).film.frames

  // This race ends on tick 1781.
  every_tick = List.filled_by(1781, i => i + 1)
  expect flown(:race, :primrose, tighten, calls: every_tick).film.frames
    == flown(:race, :primrose, tighten).film.frames
}

test "a spare puff that's born with one of the engine's is never taken for it" {
  tick = each(70, 330, 500)
  run = flown(:trial, :primrose, seesaw, calls: [tick])
  frame = run.film.frames[tick]
  expect frame.puffs[frame.puffs.size - 2..].map(puff => puff.id)
    == [PuffId { born: tick }, spare(tick)]
  expect frame.ring_of(PuffId { born: tick }) == Course.primrose.puff(tick)
  expect frame.ring_of(spare(tick))?.x == frame.player.x + 3.0

  // In slow motion, neither slides toward the other.
  for i, puff in run.film.at(F64(tick) + 0.5).puffs {
    expect puff.ring.x.is_near(frame.puffs[i].ring.x, 0.2)
  }

  end = run.ending?.tick else panic("a trial that has run out has ended")
  expect run.threadings == looked_back(run.film.frames[..end + 1])
  expect run.threadings.any(threading => threading.puff == spare(tick))
}
