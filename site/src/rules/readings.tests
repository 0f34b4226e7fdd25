import ./steering { Steering }

fn flown_to(distance: F64, steering: Steering) -> Race {
  var race = Race(:primrose)
  while race.now.player.x < distance { race.advance(steering) }
  race
}

test "the advice for a gate comes once it's in sight, and says what to change" {
  (distance, steering, expected) = each(
    (27.0, Steering {}, "none"),
    (29.0, Steering { widen: -1.0 }, "Hoop ahead: hold steady"),
    (29.0, Steering { widen: 1.0 }, "Hoop ahead: tighten"),
    (29.0, Steering { widen: -1.0, climb: -1.0 }, "Hoop ahead: climb"),
    (29.0, Steering { widen: 1.0, climb: 1.0 }, "Hoop ahead: tighten and dive"),
    (72.0, Steering { widen: -1.0 }, "none"),
    (94.0, Steering { widen: -1.0 }, "Signal ahead: widen"),
    (134.0, Steering { widen: 1.0 }, "Hoop ahead: tighten and climb"),
    (176.0, Steering { widen: -1.0 }, "none"),
  )
  race = flown_to(distance, steering)
  expect (Readings.of(race, race.now.tick).advice else "none") == expected
}

test "a tick reads the same in the replay as it did at the time" {
  steering = Steering { widen: -1.0 }
  earlier = flown_to(each(0.0, 30.0, 50.0, 96.0), steering)
  tick = earlier.now.tick
  expect Readings.of(flown_to(150.0, steering), tick) == Readings.of(earlier, tick)
}

test "a verdict shows from the tick of its gate, for three seconds" {
  race = flown_to(90.0, Steering {})
  tick = race.arrivals[0].tick
  expect Readings.of(race, tick + each(0, 179)).latest_arrival == race.arrivals[0]
  expect Readings.of(race, tick + each(-1, 180)).latest_arrival is none
}

expect time_of(1755) == "29.25 s"
