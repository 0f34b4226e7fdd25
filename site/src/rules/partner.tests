import ./flying { flown, seesaw, tighten }
import ./pilot

test "a puff is the partner from its first threading, and the turn passes at each one" {
  run = flown(:trial, :primrose, seesaw)
  expect [183, 184, 233, 234].map(tick => Partner.of(run, tick)?.turn)
    == [none, some(Turn.puff), some(Turn.puff), some(Turn.player)]
  expect Partner.of(run, 184)?.id == run.threadings[0].puff
}

test "a puff that's left 6 m behind is no partner, and the next one that's threaded is" {
  run = flown(:trial, :primrose, tighten)
  first = run.threadings[0].puff
  parted = run.film.frames.find_where(frame => {
    frame.ring_of(first) is some(ring) and frame.player.x - ring.x > 6.0
  }) else panic("the ring leaves it behind")

  expect Partner.of(run, parted - 1)?.id == first and Partner.of(run, parted) is none
  for threading in run.threadings { expect Partner.of(run, threading.tick)?.id == threading.puff }
}

test "a puff that has faded is no partner" {
  run = flown(:trial, :primrose, seesaw)
  first = run.threadings[0].puff
  expect Partner.of(run, 561)?.id == first
  expect run.film.frames[562].ring_of(first) is none and Partner.of(run, 562) is none
}

test "a race has no partner, and nor has a trial that's over" {
  run = flown(:race, :primrose, seesaw, until: so_far => so_far.threadings.size > 0)
  expect Partner.of(run, run.now.tick) is none

  won = flown(:trial, :primrose, pilot.steer)
  end = won.ending?.tick else panic("a trial that has run out has ended")
  expect Partner.of(won, end) is not none and Partner.of(won, end + 1) is none
}

test "of two puffs that are threaded on one tick, the younger is the partner" {
  run = flown(:trial, :kilsby, seesaw, calls: [120])
  spare = PuffId { born: 120, is_spare: true }
  [older, younger] = run.threadings.filter(one => one.tick == 187) else panic("there are two")
  expect (older.puff.is_spare, older.role) == (false, :outer)
  expect (younger.puff, younger.role) == (spare, :inner)
  expect Partner.of(run, 187) is some(partner) and (partner.id, partner.turn) == (spare, :puff)
}
