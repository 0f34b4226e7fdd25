import ./flying { seesaw, trial }
import ./pilot
import ./steering { Steering }

test "a puff is the partner from its first threading, and the turn passes at each one" {
  race = trial(:primrose, seesaw)
  expect [183, 184, 233, 234].map(tick => Partner.of(race, tick)?.turn)
    == [none, some(Turn.puff), some(Turn.puff), some(Turn.player)]
  expect Partner.of(race, 184)?.id == race.threadings[0].puff
}

test "a puff that's left 6 m behind is no partner, and the next one that's threaded is" {
  race = trial(:primrose, _ => Steering { widen: -1.0 })
  first = race.threadings[0].puff
  parted = race.film.frames.find_where(frame => {
    frame.ring_of(first) is some(ring) and frame.player.x - ring.x > 6.0
  }) else panic("the ring leaves it behind")

  expect Partner.of(race, parted - 1)?.id == first and Partner.of(race, parted) is none
  for threading in race.threadings {
    expect Partner.of(race, threading.tick)?.id == threading.puff
  }
}

test "a puff that has faded is no partner" {
  race = trial(:primrose, seesaw)
  first = race.threadings[0].puff
  expect Partner.of(race, 561)?.id == first
  expect race.film.frames[562].ring_of(first) is none and Partner.of(race, 562) is none
}

test "a race has no partner, and nor has a trial that's over" {
  var race = Race(:primrose)
  while race.threadings.is_empty() { race.advance(seesaw(race)) }
  expect Partner.of(race, race.now.tick) is none

  won = trial(:primrose, pilot.steer)
  end = won.ending?.tick else panic("a trial that has run out has ended")
  expect Partner.of(won, end) is not none and Partner.of(won, end + 1) is none
}
