import ./flying { flown, seesaw, shoot_and_widen, tighten }

test "each threading and each gate is heard once, between two whistles" {
  run = flown(:race, :primrose, tighten)
  heard = run.film.frames.flat_map(frame => cues_on(run, frame.tick))
  expect heard.count(cue => cue is :threading(_)) == run.threadings.size
  expect heard.filter(cue => cue is :whistle | :cleared | :missed | :sigh)
    == [:whistle, :cleared, :missed, :missed, :missed, :whistle]
}

test "a puff that comes back through chimes a note higher, and a ring that fades sighs" {
  run = flown(:race, :primrose, shoot_and_widen)
  heard = run.film.frames.flat_map(frame => cues_on(run, frame.tick))
  expect heard.filter(cue => cue is :whistle | :threading(_) | :sigh)
    == [:whistle, :threading(0), :threading(1), :sigh]
}

test "in a trial, each leap has its own sound, and only a plain threading chimes" {
  run = flown(:trial, :primrose, seesaw)
  heard = run.film.frames[..600].flat_map(frame => cues_on(run, frame.tick))
  expect heard.filter(cue => cue is :threading(_) | :leap(_))
    == [:threading(0), :leap(1), :leap(2), :leap(3), :leap(4), :leap(5), :leap(5)]
}

test "every leap is heard once when several puffs have chains going" {
  run = flown(:trial, :severn, seesaw)
  heard = run.film.frames.flat_map(frame => cues_on(run, frame.tick))
  expect (heard.count(cue => cue is :leap(_)), heard.count(cue => cue is :threading(_))) == (53, 8)
}

// The engine puffs on ticks 0 and 70.
test "the spare puff sounds as the engine's do, even on the same tick as one" {
  (call, expected) = each((30, [0, 30, 70]), (70, [0, 70, 70]))
  run = flown(:trial, :primrose, tighten, calls: [call])
  heard = run.film.frames[..300].flat_map(frame => {
    cues_on(run, frame.tick).filter(cue => cue == :puff).map(_ => frame.tick)
  })

  expect heard == expected
}
