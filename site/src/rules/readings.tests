import ./flying {
  coast, flown, seesaw, slip_past, tighten, tighten_and_dive, widen, widen_and_climb,
}
import ./ring { Ring }
import ./score { TrialScore }

test "the advice for a gate comes once it's in sight, and says what to change" {
  (distance, steer, expected) = each(
    (27.0, coast, "none"),
    (29.0, tighten, "Hoop ahead: hold steady"),
    (29.0, widen, "Hoop ahead: tighten"),
    (29.0, tighten_and_dive, "Hoop ahead: climb"),
    (29.0, widen_and_climb, "Hoop ahead: tighten and dive"),
    (72.0, tighten, "none"),
    (94.0, tighten, "Signal ahead: widen"),
    (134.0, widen, "Hoop ahead: tighten and climb"),
    (176.0, tighten, "none"),
  )
  run = flown(:race, :primrose, steer, until: so_far => so_far.now.player.x >= distance)
  expect (Readings.of(run, run.now.tick).advice else "none") == expected
}

test "a tick reads the same in the replay as it did at the time" {
  distance = each(0.0, 30.0, 50.0, 96.0)
  earlier = flown(:race, :primrose, tighten, until: so_far => so_far.now.player.x >= distance)
  later = flown(:race, :primrose, tighten, until: so_far => so_far.now.player.x >= 150.0)
  tick = earlier.now.tick
  expect Readings.of(later, tick) == Readings.of(earlier, tick)
}

test "a verdict shows from the tick of its gate, for three seconds" {
  run = flown(:race, :primrose, coast, until: so_far => so_far.now.player.x >= 90.0)
  tick = run.arrivals[0].tick
  expect Readings.of(run, tick + each(0, 179)).latest_arrival == run.arrivals[0]
  expect Readings.of(run, tick + each(-1, 180)).latest_arrival is none
}

test "in a trial, the steam goes up at a leap, and not at a plain threading" {
  run = flown(:trial, :primrose, seesaw)
  expect [183, 184, 233, 234].map(tick => Readings.of(run, tick).steam_percent) == [70, 70, 67, 85]
}

test "the points read as they stood on each tick" {
  primrose = flown(:trial, :primrose, seesaw)
  expect [233, 234, 292, 350, 410, 472, 533].map(tick => Readings.of(primrose, tick).points)
    == [0, 1, 3, 6, 10, 15, 20]

  severn = flown(:trial, :severn, seesaw)
  expect [413, 472, 473, 661, 875, 3880].map(tick => Readings.of(severn, tick).points)
    == [15, 15, 16, 25, 36, 147]
}

test "a leap doesn't take a verdict down" {
  run = flown(:trial, :severn, seesaw)
  expect Readings.of(run, each(469, 473, 648)).latest_arrival == run.arrivals[0]
}

const go_through = "Your turn: tighten to go through it"
const drop_back = "It's behind: widen to drop back"

fn hint_on(run: Run, tick: Int) -> Text { Readings.of(run, tick).hint else "none" }

test "the hint turns round only once the marked puff is more than 24 whole centimeters past" {
  (turn, x, expected): (partner.Turn, F64, Str) = each(
    (:player, 9.754, drop_back),
    (:player, 9.756, go_through),
    (:player, 13.0, go_through),
    (:puff, 7.0, "Its turn: widen to let it through"),
    (:puff, 10.244, "Its turn: widen to let it through"),
    (:puff, 10.246, "It's ahead: tighten to get past it"),
  )
  player = Ring { x: 10.004, y: 3.5, radius: 1.0, steam: 1.0 }
  id = Run(:primrose).now.puffs[0].id
  expect Partner { id, ring: Ring { ..player, x }, turn }.hint(player) == expected
}

test "a ring that drops back behind the marked puff is told to go through it again" {
  run = flown(:trial, :primrose, so_far => {
    if so_far.now.tick < 310 { slip_past(so_far) } else { widen(so_far) }
  })

  for tick in 303..394 { expect hint_on(run, tick) == drop_back }
  expect hint_on(run, 394) == go_through and Readings.of(run, 394).threadings == 2
}

test "the hint says to drop back for as long as the puff is behind, and changes no score" {
  run = flown(:trial, :woodhead, seesaw, calls: [600])
  for tick in 2373..=2477 {
    expect (hint_on(run, tick) == drop_back) == (2374 <= tick <= 2476)
  }

  expect run.threadings.size == 205
  expect TrialScore.of(run) == TrialScore { stars: 2, points: 715, ticks: 4348 }
}

expect time_of(1755) == "29.25 s"
