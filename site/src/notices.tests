import test_tabs { BrowserTab, becomes_true, css, role, wait }
import ./layout { expect_words_clear, windows, words }
import ./playing { Trial, open_game, open_phone, start_race, start_run, wait_for_tick }
import ./rules/flying { seesaw, seesaw_and_climb, slip_past }

test "a trial's banner never praises beating the engine" {
  expect Outcome.all.map(outcome => banner(:trial, outcome))
    == ["Daylight!", "Daylight!", "Out of steam"]
}

test "each of a trial's tips that speaks of steam says that only leaps bring it" {
  tips = List.filled_by(200, distance => tip_at(:trial, distance) else "")
  expect tips.any(tip => tip.contains("steam"))
  expect tips.all(tip => not tip.contains("steam") or tip.contains("Only leaps bring steam"))
}

test "the first tunnel teaches the trial, and the hint says whose turn it is" with test_tabs {
  set_time_limit(3m)
  tab = open_game()
  var trial = Trial(tab, :primrose)
  trial.fly_to(tab, 183, seesaw)
  expect tab.count(css(".hint")) == 0 and tab.is_visible("70%")
  trial.fly_to(tab, 184, seesaw)
  tab.resize(568, 320)
  expect tab.texts(css(".hint")) == ["Its turn: widen to let it through"] and tab.is_visible("70%")
  expect tab.has_text(css(".tip"), "Each swap is a leap.")
  trial.fly_to(tab, 233, seesaw)
  expect tab.texts(css(".points")) == ["0"] and tab.is_visible("67%")
  trial.fly_to(tab, 234, seesaw)
  expect tab.texts(css(".points")) == ["1"] and tab.is_visible("85%")
  expect tab.texts(css(".hint")) == ["Your turn: tighten to go through it"]
}

test "the hint says to drop back once the marked puff has slipped behind" with test_tabs {
  set_time_limit(3m)
  tab = open_game()
  var trial = Trial(tab, :primrose)
  for (tick, hint) in [
    (302, "Your turn: tighten to go through it"),
    (303, "It's behind: widen to drop back"),
    (429, "It's behind: widen to drop back"),
  ] {
    trial.fly_to(tab, tick, slip_past)
    expect tab.texts(css(".hint")) == [hint]
  }

  trial.fly_to(tab, 430, slip_past)
  expect tab.count(css(".hint")) == 0
}

test "the hint says to get past once the marked puff has slipped ahead" with test_tabs {
  set_time_limit(3m)
  tab = open_game()
  var trial = Trial(tab, :primrose)
  trial.fly_to(tab, 240, run => seesaw_and_climb(run, 151))
  expect tab.texts(css(".hint")) == ["Its turn: widen to let it through"]
  trial.fly_to(tab, 241, run => seesaw_and_climb(run, 151))
  expect tab.texts(css(".hint")) == ["It's ahead: tighten to get past it"]
  expect tab.texts(css(".tally")) == ["1"]
}

test "a race gives no hint after a threading" with test_tabs {
  tab = start_race()
  tab.key_down("right")
  wait(3200ms)
  expect tab.texts(css(".tally")) == ["1"] and tab.count(css(".hint")) == 0
}

test "on a sideways phone, the first tip is clear of a ring that's at the roof" with test_tabs {
  tab = open_phone(667, 375)
  start_run(tab, each(Event.all))
  for key in ["right", "up"] { tab.key_down(key) }
  wait_for_tick(tab, 90)
  for (width, height) in [(568, 320), (667, 375), (844, 390)] {
    tab.resize(width, height)
    expect tab.has_text(words(), "You're the gold ring")
    expect_words_clear(tab)
  }
}

test "a verdict, the advice and the hint are clear of the air and the buttons" with test_tabs {
  set_time_limit(3m)
  tab = if each(false, true) { open_phone(667, 375) } else { open_game() }
  var trial = Trial(tab, :severn)
  trial.fly_to(tab, 648, seesaw)
  expect tab.texts(role(:status)) == ["Signal missed on size: too tight"]
  for (width, height) in [(320, 240), (320, 568), (568, 320), (667, 375), (844, 390), (1280, 800)] {
    tab.resize(width, height)
    expect tab.texts(words()) == [
      "Signal missed on size: too tight",
      "Hoop ahead: tighten and dive",
      "Its turn: widen to let it through",
    ]

    // The first window is too small to keep the air clear, but the rest holds even there.
    if max(width, height) >= 568 { expect_words_clear(tab) }
    stage = tab.bounding_box(css(".stage"))
    [verdict, advice, hint] = tab.bounding_boxes(css(".notices p")) else panic("all three show")
    expect not hint.overlaps(verdict) and not hint.overlaps(advice)
    expect verdict.y >= stage.y and hint.y + hint.height <= F64(height) + 0.5
    button = tab.bounding_box("Spare puff")
    expect button.y + button.height <= stage.y
  }
}

fn expect_clear_in_any_window(tab: BrowserTab, notices: [Text], has_tip: Bool = false) {
  for (width, height) in windows() {
    tab.resize(width, height)
    expect_words_clear(tab)
    expect tab.texts(css(".notices p")) == notices
    expect tab.is_visible(css(".tip")) == has_tip
  }

  tab.resize(320, 240)
}

test "in any window, the tip and the notices are whole, apart and clear of the air" with test_tabs {
  set_time_limit(8m)
  tab = open_phone(667, 375)
  var trial = Trial(tab, :primrose)
  trial.fly_to(tab, 90, seesaw)
  expect_clear_in_any_window(tab, [], has_tip: true)

  trial.fly_to(tab, 320, seesaw)
  notices: List<Text> = ["Hoop ahead: tighten", "Its turn: widen to let it through"]
  expect_clear_in_any_window(tab, notices, has_tip: true)

  trial.call_for(tab, 400, seesaw)
  trial.fly_to(tab, 590, run => seesaw_and_climb(run, 401))
  expect_clear_in_any_window(
    tab,
    ["Hoop missed on size and position: too wide, too high", "It's ahead: tighten to get past it"],
    has_tip: true,
  )

  // In a window that's shorter still, the tip gives way, and only until the verdict has gone.
  tab.resize(568, 280)
  expect not tab.is_visible(css(".tip"))
  expect_words_clear(tab)
  expect becomes_true(4s, () => tab.count(css("p.missed")) == 0)
  expect tab.has_text(css(".tip"), "Only leaps bring steam") and tab.count(css(".hint")) == 1
  expect_words_clear(tab)
}

test "in any window, the longest verdict leaves room for the advice and the hint" with test_tabs {
  set_time_limit(5m)
  tab = open_phone(667, 375)
  var trial = Trial(tab, :woodhead)
  trial.call_for(tab, 300, seesaw)
  trial.fly_to(tab, 865, seesaw)
  expect_clear_in_any_window(tab, [
    "Signal missed on size and position: too tight, too high",
    "Hoop ahead: tighten and dive",
    "Its turn: widen to let it through",
  ])
}

test "all through the tips, the smallest windows keep the air clear" with test_tabs {
  set_time_limit(5m)
  (width, height) = each((320, 568), (568, 320))
  tab = open_phone(width, height)
  tab.click("Fly")
  tab.key_down("right")
  var tips = Set<Text>()
  for _ in 0..19 {
    expect_words_clear(tab)
    for tip in tab.texts(css(".tip")) { tips.add(tip) }
    wait(1s)
  }

  expect tips.size == 5
}
