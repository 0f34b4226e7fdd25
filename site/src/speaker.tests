import test_tabs { becomes_true, wait }
import ./playing { Trial, fly_to_replay, open_game, shown_tick, start_race }
import ./rules/cues { cues_on }
import ./rules/flying { flown, seesaw, tighten }

type Ear { heard: List<Cue> = [] }

Ear is Sound {
  fn start(edit self, cue: Cue) { @heard.push(cue) }
}

with test_tabs, Sound = Ear {}

test "a race sounds each event as it happens" {
  set_time_limit(3m)
  tab = open_game()
  tab.resize(320, 240)
  tab.click("Fly")
  tab.key_down("right")
  wait(1900ms)
  expect Sound.heard == [:count, :count, :count]

  for (tick, cue) in [(0, Cue.whistle), (184, :threading(0)), (457, :cleared), (817, :missed)] {
    expect becomes_true(1m, () => shown_tick(tab) >= tick - 12)

    // Now no frame is longer than a tick.
    tab.set_frame_rate(100)
    expect becomes_true(1s, () => Sound.heard.has(cue))
    expect shown_tick(tab) == tick
    tab.set_frame_rate(10)
  }

  expect becomes_true(1m, () => shown_tick(tab) >= 900)
  expect Sound.heard.count(cue => cue == :whistle) == 1

  // Nothing was left out or repeated on the way.
  last_tick = shown_tick(tab)
  run = flown(:race, :primrose, tighten, until: so_far => so_far.now.tick == last_tick)
  expect Sound.heard[3..] == run.film.frames.flat_map(frame => cues_on(run, frame.tick))
}

test "a muted game starts no sound in the countdown, the race or the replay, until it's unmuted" {
  set_time_limit(3m)
  tab = start_race()
  tab.click("Mute")
  Sound.heard = []
  tab.reload()
  tab.click("Fly")
  fly_to_replay(tab, ["right"])
  expect becomes_true(1m, () => shown_tick(tab) >= 200)
  tab.click("Unmute")
  expect Sound.heard == []

  // The engine chuffs on every twentieth tick.
  expect becomes_true(1m, () => shown_tick(tab) >= 220)
  expect Sound.heard == [:chuff]
}

test "M silences a race at once, and then brings back the next event and none that was missed" {
  tab = start_race()
  tab.key_down("right")
  wait(100ms)
  tab.press("m")
  Sound.heard = []
  expect becomes_true(1m, () => shown_tick(tab) >= 200)
  tab.press("m")
  expect becomes_true(1m, () => shown_tick(tab) >= 220)
  expect Sound.heard == [:chuff]
}

test "a trial sounds a leap on its tick" {
  set_time_limit(3m)
  tab = open_game()
  var trial = Trial(tab, :primrose)
  trial.fly_to(tab, 233, seesaw)
  Sound.heard = []
  trial.fly_to(tab, 234, seesaw)
  expect Sound.heard == [:leap(1)]
}
