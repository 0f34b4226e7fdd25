// The spare puff on the page. Its rules are tested in rules/run.tests.
import test_tabs { BrowserTab, becomes_true, css, wait }
import ./picture { Picture, across_in_run, across_when_watching, shows_ring }
import ./playing { Trial, fly_to_replay, hold, open_game, open_phone, shown_tick, start_trial }
import ./rules/event { Event }
import ./rules/flying { seesaw, tighten }

with test_tabs

// Whether a new puff is drawn 3 m ahead of a ring that's at its starting height. One call's frame
// is a tenth of a second, in which the ring gains a little on it.
fn shows_spare(tab: BrowserTab, across: F64 = across_in_run) -> Bool {
  picture = Picture(tab, across: across)
  [2.0, 3.5, 5.0].map(y => picture.is_steam(2.9, y)) == [true, false, true]
}

test "Space in the countdown or a pause uses nothing up, and only the first call after counts" {
  set_time_limit(3m)
  tab = open_game()
  var trial = Trial(tab, :primrose)
  tab.press("space")
  expect tab.is_disabled("Spare puff")

  // Pause has the focus from here on. In the pause itself, Space presses Carry on.
  tab.click("Pause")
  tab.click("Carry on")
  tab.press("space")
  expect not tab.is_visible("Carry on")
  trial.fly_to(tab, 15, tighten)
  tab.click("Pause")
  expect tab.is_disabled("Spare puff")
  tab.press("space")
  expect not tab.is_visible("Carry on") and not tab.is_disabled("Spare puff")

  tab.resize(1000, 610)
  trial.call_for(tab, 30, tighten)
  trial.fly_to(tab, 29, tighten)
  expect not shows_spare(tab)
  tab.press("space")
  trial.fly_to(tab, 30, tighten)
  expect shows_spare(tab) and tab.is_disabled("Spare puff")

  tab.resize(320, 240)
  for (tick, threadings) in [(69, "0"), (70, "1")] {
    trial.fly_to(tab, tick, tighten)
    expect tab.texts(css(".tally")) == [threadings]
  }

  trial.call_for(tab, 600, tighten)
  expect becomes_true(1m, () => tab.is_visible("Out of steam"))
  wait(200ms)
  expect shown_tick(tab) == 1057 and tab.is_disabled("Spare puff")
  expect tab.texts(css(".tally, .points")) == ["5", "0"]

  tab.key_up("right")
  tab.resize(1000, 610)
  tab.press("r")
  expect tab.is_disabled("Spare puff")
  wait(2600ms)
  expect not shows_spare(tab)
  tab.click("Spare puff")
  wait(100ms)
  expect shows_spare(tab) and tab.is_disabled("Spare puff")
}

test "a trial that's won with the spare puff is saved, and its replay has the puff" {
  set_time_limit(5m)
  tab = open_game()
  var trial = Trial(tab, :primrose)
  trial.call_for(tab, 10, seesaw)
  trial.fly_to(tab, 49, seesaw)
  expect tab.texts(css(".hint")) == ["Its turn: widen to let it through"]
  for (tick, points) in [(98, 1), (146, 3), (198, 6), (250, 10), (296, 15), (300, 16)] {
    trial.fly_to(tab, tick, seesaw)
    expect tab.texts(css(".points")) == ["{points}"]
  }

  trial.fly_to(tab, 2786, seesaw)
  fly_to_replay(tab, [])
  expect tab.texts(css(".results h2")) == ["Out in 46.45 s"]
  expect tab.texts(css(".leaps")) == ["298 points · 75 leaps · longest chain 30"]
  expect tab.texts(css(".totals")) == ["80 threadings · 1 of 4 gates · new best"]
  expect tab.stored(:local, "trials")
    == `{"scores":{"primrose":{"stars":2,"points":298,"ticks":2787}}}`

  for tick in [9, 10] {
    tab.type("Replay position", "{tick}")
    wait(200ms)
    expect shows_spare(tab, across: across_when_watching) == (tick == 10)
  }
}

test "Space calls the puff and does nothing else, whichever button has the focus" {
  tab = open_game()
  start_trial(tab)
  tab.click("Mute")
  tab.focus(each("Unmute", "Pause", "Spare puff"))
  tab.key_down("space")
  tab.key_repeat("space")
  tab.key_up("space")
  wait(100ms)
  expect shows_spare(tab)
  for key in ["space", "shift+space"] {
    tab.press(key)
    expect tab.is_visible("Unmute") and not tab.is_visible("Carry on")
  }
}

test "Space does nothing in the run-out, though it's held until Fly again has the focus" {
  set_time_limit(3m)
  tab = open_game()
  _ = Trial(tab, :primrose)
  tab.focus("Pause")
  expect becomes_true(1m, () => tab.is_visible("Out of steam"))
  expect tab.is_disabled("Spare puff")
  tab.press("space")
  tab.key_down("space")
  fly_to_replay(tab, [])
  tab.key_repeat("space")
  tab.key_up("space")
  expect tab.is_focused("Fly again")
  tab.press("space")
  expect tab.texts(css(".countdown")) == ["3"]
}

test "a call just before a pause is answered after it, unless the trial is started again" {
  (way_back, delay, is_answered) = each(("Carry on", 0s, true), ("Start again", 2s, false))
  tab = open_game()
  start_trial(tab)
  tab.press("space")
  tab.press("escape")
  wait(1s)
  expect not shows_spare(tab)
  tab.click(way_back)
  wait(delay + 100ms)
  expect shows_spare(tab) == is_answered and tab.is_disabled("Spare puff") == is_answered
}

test "on a phone, a tap on the button brings the puff, even while another finger is steering" {
  is_steering = each(false, true)
  tab = open_phone(390, 800)
  start_trial(tab)
  expect not shows_spare(tab)
  if is_steering {
    tab.finger_down(css(".tunnel"), 200.0, 500.0)
    tab.finger_down("Spare puff", 10.0, 10.0, finger: 2)
    tab.finger_up(finger: 2)
  } else {
    tab.tap("Spare puff")
  }

  wait(100ms)
  expect shows_spare(tab) and tab.is_disabled("Spare puff")
}

test "the keys still work once the button that has the focus is disabled" {
  tab = open_game()
  start_trial(tab)
  tab.press_in("Spare puff", "enter")
  wait(100ms)
  expect shows_spare(tab)
  tab.press("r")
  wait(2s)
  hold(tab, "up", 500ms)
  wait(200ms)
  expect shows_ring(tab, 3.9, 5.9)
}

test "a race has no spare puff, and there Space still presses a button" {
  set_time_limit(3m)
  tab = open_game()
  tab.click("Fly")
  tab.key_down("right")
  tab.focus("Mute")
  wait(2500ms)
  tab.press("space")
  wait(100ms)
  expect not shows_spare(tab) and not tab.is_visible("Spare puff") and tab.is_visible("Unmute")
  fly_to_replay(tab, [])
  expect tab.texts(css(".results h2")) == ["First out, in 29.68 s!"]
  expect tab.texts(css(".totals")) == ["16 threadings · 1 of 4 gates · new best"]
  expect tab.count(css(".earned")) == 2
}

test "the menu, the first tip and the pause mention Space just in a trial" {
  chosen = each(Event.all)
  tab = open_game()
  tab.click(chosen.label)
  expect tab.has_text(css(".title-card"), "Space") == (chosen == :trial)
  tab.click("Fly")
  expect tab.has_text(css(".tip"), "Space") == (chosen == :trial)
  tab.click("Pause")
  expect tab.has_text(css("dialog"), "Space") == (chosen == :trial)
}

// On tick 187, an old puff comes out through the ring just as the ring comes out through the spare.
test "two threadings on one tick both count, and the spare puff is marked as the younger" {
  set_time_limit(3m)
  tab = open_game()
  var trial = Trial(tab, :kilsby)
  trial.call_for(tab, 120, seesaw)
  tab.resize(1000, 610)
  trial.fly_to(tab, 186, seesaw)
  expect tab.texts(css(".tally, .points")) == ["1", "0"]
  trial.fly_to(tab, 187, seesaw)
  expect tab.texts(css(".tally, .points")) == ["3", "1"]
  expect tab.texts(css(".hint")) == ["Its turn: widen to let it through"]

  (frame, picture) = (trial.twin.film.frames[187], Picture(tab))
  marked = frame.puffs.filter(puff => {
    ahead = puff.ring.x - frame.player.x
    ahead.abs() < 6.0 and picture.is_pink(ahead, puff.ring.top() + 0.55)
  })

  expect marked.map(puff => (puff.id.born, puff.id.is_spare)) == [(120, true)]
}
