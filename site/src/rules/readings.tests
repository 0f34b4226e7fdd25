import ./flying { seesaw, trial }
import ./steering { Steering }

fn flown_to(distance: F64, steering: Steering) -> Race {
  var race = Race(:primrose)
  while race.now.player.x < distance { race.advance(steering) }
  race
}

test "the advice for a gate comes once it's in sight, and says what to change" {
  (distance, steering, expected) = each(
    (27.0, Steering {}, "none"),
    (29.0, Steering { widen: -1.0 }, "Hoop ahead: hold steady"),
    (29.0, Steering { widen: 1.0 }, "Hoop ahead: tighten"),
    (29.0, Steering { widen: -1.0, climb: -1.0 }, "Hoop ahead: climb"),
    (29.0, Steering { widen: 1.0, climb: 1.0 }, "Hoop ahead: tighten and dive"),
    (72.0, Steering { widen: -1.0 }, "none"),
    (94.0, Steering { widen: -1.0 }, "Signal ahead: widen"),
    (134.0, Steering { widen: 1.0 }, "Hoop ahead: tighten and climb"),
    (176.0, Steering { widen: -1.0 }, "none"),
  )
  race = flown_to(distance, steering)
  expect (Readings.of(race, race.now.tick).advice else "none") == expected
}

test "a tick reads the same in the replay as it did at the time" {
  steering = Steering { widen: -1.0 }
  earlier = flown_to(each(0.0, 30.0, 50.0, 96.0), steering)
  tick = earlier.now.tick
  expect Readings.of(flown_to(150.0, steering), tick) == Readings.of(earlier, tick)
}

test "a verdict shows from the tick of its gate, for three seconds" {
  race = flown_to(90.0, Steering {})
  tick = race.arrivals[0].tick
  expect Readings.of(race, tick + each(0, 179)).latest_arrival == race.arrivals[0]
  expect Readings.of(race, tick + each(-1, 180)).latest_arrival is none
}

test "in a trial, the steam goes up at a leap, and not at a plain threading" {
  race = trial(:primrose, seesaw)
  expect [183, 184, 233, 234].map(tick => Readings.of(race, tick).steam_percent) == [70, 70, 67, 85]
}

test "the points read as they stood on each tick" {
  primrose = trial(:primrose, seesaw)
  expect [233, 234, 292, 350, 410, 472, 533].map(tick => Readings.of(primrose, tick).points)
    == [0, 1, 3, 6, 10, 15, 20]

  severn = trial(:severn, seesaw)
  expect [413, 472, 473, 661, 875, 3880].map(tick => Readings.of(severn, tick).points)
    == [15, 15, 16, 25, 36, 147]
}

test "a leap doesn't take a verdict down" {
  race = trial(:severn, seesaw)
  expect Readings.of(race, each(469, 473, 648)).latest_arrival == race.arrivals[0]
}

expect time_of(1755) == "29.25 s"
