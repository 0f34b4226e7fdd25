import test_tabs { BrowserTab, becomes_true, css, role, wait }
import ./layout { encloses, windows }
import ./playing {
  Trial, finish_race, fly_to_replay, hold, open_game, open_phone, shown_tick, start_race, start_run,
  wait_for_result,
}
import ./rules/flying { flown, seesaw, slip_past, tighten, tighten_and_dive }

with test_tabs

test "a ring that only tightens beats the engine, but misses gates" {
  set_time_limit(3m)
  run = flown(:race, :primrose, tighten, until: so_far => so_far.now.player.x >= 200.0)
  tab = finish_race(["right"])
  expect tab.texts(css(".results h2"))
    == ["First out, in {(F64(run.now.tick) / 60.0).to_fixed(2)} s!"]
  expect tab.texts(css(".totals")) == ["16 threadings · 1 of 4 gates · new best"]
  expect tab.texts(css(".goals .met")) == ["Reach daylight", "Beat the engine"]
  expect tab.count(css(".met .earned[aria-label=Earned]")) == 2
  expect (tab.count(css(".earned")), tab.count(css("[aria-label='Not earned']"))) == (2, 1)

  tab.resize(360, 700)
  expect not tab.overflows_horizontally(css("main"))
  tab.resize(1000, 610)
  tab.click("Next tunnel")
  expect tab.texts(role(:heading)) == ["Kilsby"] and tab.is_visible("0.00 s")
}

test "a ring that stays under the puffs fades, and earns nothing" {
  set_time_limit(3m)
  run = flown(:race, :primrose, tighten_and_dive, until: so_far => so_far.now.player.steam < 0.15)
  tab = finish_race(["right", "down"])
  expect tab.texts(css(".results h2"))
    == ["Faded {200.0 - run.now.player.x.floor()} m from daylight"]
  expect tab.texts(css(".totals")) == ["0 threadings · 0 of 4 gates"]
  expect tab.is_focused("Fly again") and not tab.is_visible("Next tunnel")
  tab.click("Menu")
  expect tab.is_visible("Fly") and tab.count(css(".earned")) == 0
}

test "a faster run with fewer stars leaves the best run as it was" {
  set_time_limit(3m)
  earlier = open_game()
  earlier.store(:local, "bests", `{"scores":{"primrose":{"stars":3,"ticks":1800}}}`)
  earlier.close()

  tab = finish_race(["right"])
  expect tab.texts(css(".totals")) == ["16 threadings · 1 of 4 gates"]
  tab.click("Menu")
  expect tab.texts(css(".facts")) == ["200 m · 4 gates · best run 30.00 s"]
}

test "a second race starts afresh, and the same score again is no new best" {
  set_time_limit(3m)
  tab = finish_race(["right"])
  expect tab.texts(css(".totals")) == ["16 threadings · 1 of 4 gates · new best"]
  tab.click("Fly again")
  fly_to_replay(tab, ["right"])
  expect tab.texts(css(".totals")) == ["16 threadings · 1 of 4 gates"]
}

test "a puff that goes through the player's ring counts on the gauge and in the result" {
  set_time_limit(3m)
  tab = start_race()
  hold(tab, "right", 3s)
  tab.key_down("left")
  wait(400ms)
  expect tab.texts(css(".tally")) == ["1"]
  wait(600ms)
  expect tab.texts(css(".tally")) == ["2"]
  fly_to_replay(tab, [])
  expect tab.texts(css(".totals")) == ["2 threadings · 0 of 4 gates"]
}

test "a trial that fades gives its figures, says what brings steam, and saves nothing" {
  set_time_limit(5m)
  tab = open_game()
  var trial = Trial(tab, :primrose)
  trial.fly_to(tab, 2951, seesaw)
  fly_to_replay(tab, [])
  expect tab.texts(css(".leaps")) == ["20 points · 6 leaps · longest chain 6"]
  expect tab.texts(css(".results .muted")) == ["Only leaps bring steam. A missed gate spills it."]
  expect tab.count(css(".earned")) == 0 and not tab.has_text(css(".results"), "new best")
  expect tab.stored(:local, "trials") is none and tab.stored(:local, "bests") is none

  tab.click("Menu")
  expect tab.texts(css(".events [aria-pressed=true]")) == ["Trial"]
}

test "a trial that gets out gives its figures and its goals, and its replay has the points so far" {
  set_time_limit(5m)
  tab = open_game()
  var trial = Trial(tab, :severn)
  trial.fly_to(tab, 3879, seesaw)
  wait(200ms)
  expect tab.texts(css(".banner")) == ["Daylight!"]
  fly_to_replay(tab, [])
  expect tab.texts(css(".results h2")) == ["Out in 64.67 s"]
  expect tab.texts(css(".leaps")) == ["147 points · 53 leaps · longest chain 8"]
  expect tab.texts(css(".totals")) == ["61 threadings · 0 of 8 gates · new best"]
  expect tab.texts(css(".goals li")) == ["Reach daylight", "Clear every gate", "Score 50 points"]
  expect tab.texts(css(".goals .met")) == ["Reach daylight", "Score 50 points"]

  for (tick, points) in [(3880, "147"), (661, "25"), (0, "0"), (3879, "147")] {
    tab.type("Replay position", "{tick}")
    expect tab.texts(css(".points")) == [points]
  }

  for width in [320, 360, 390, 430, 480, 568, 640, 700, 768, 844] {
    tab.resize(width, 700)
    expect tab.is_visible("Points") and not tab.overflows_horizontally(css("main, .gauges"))
  }

  tab.click("Fly again")
  expect tab.texts(css(".points")) == ["0"] and tab.count(css(".deck")) == 0
}

// Holds → in Primrose Hill until the result opens, in a window of this size.
fn open_result(event: Event, width: Int, height: Int) -> BrowserTab {
  tab = open_phone(width, height)
  start_run(tab, event)
  tab.key_down("right")
  wait_for_result(tab)
  wait(500ms)
  tab
}

// A line of the legend is a little over 15 pixels high.
fn expect_result_readable(tab: BrowserTab) {
  deck = tab.bounding_box(css(".deck"))
  expect encloses(deck, tab.bounding_box(css(".results h2")))
  expect deck.y + deck.height <= tab.bounding_box(css("main")).height + 0.5
  expect tab.bounding_box(css(".transport p")).height < 5.5 * 15.0
  expect tab.is_focused("Fly again")
}

test "on a sideways phone, a trial's result opens at its headline, and Enter flies again" {
  set_time_limit(5m)
  (width, height) = each((667, 375), (568, 320))
  tab = open_result(:trial, width, height)
  expect tab.texts(css(".results h2")) == ["Faded 105 m from daylight"]
  expect_result_readable(tab)
  tab.press("enter")
  expect tab.texts(css(".countdown")) == ["3"]
}

// A result that opens unscrolled in the smallest windows has no cause to scroll in a larger one.
test "in any window, a result has its whole headline in view, and a legend of five lines at most" {
  set_time_limit(10m)
  event = each(Event.all)
  (first_width, first_height) = each((568, 320), (320, 568))
  tab = open_result(event, first_width, first_height)
  expect_result_readable(tab)
  for (width, height) in windows() {
    tab.resize(width, height)
    expect_result_readable(tab)
  }
}

test "a key that's still down from steering doesn't scroll the result, but a new press does" {
  set_time_limit(5m)
  tab = open_phone(568, 320)
  tab.click("Fly")
  for key in ["right", "down"] { tab.key_down(key) }
  wait(3s)
  tab.key_repeat("down")
  wait_for_result(tab)
  for _ in 0..10 { tab.key_repeat("down") }
  wait(500ms)
  expect_result_readable(tab)

  top = tab.bounding_box(css(".results h2")).y
  tab.key_up("down")
  tab.press("down")
  expect becomes_true(10s, () => tab.bounding_box(css(".results h2")).y < top)
}

test "a trial's result says one point and one leap in the singular" {
  set_time_limit(3m)
  tab = open_game()
  var trial = Trial(tab, :primrose)
  trial.fly_to(tab, 234, slip_past)
  expect becomes_true(1m, () => tab.is_visible("Out of steam"))
  wait(200ms)
  expect shown_tick(tab) == 1147
  fly_to_replay(tab, [])
  expect tab.texts(css(".results h2")) == ["Faded 110 m from daylight"]
  expect tab.texts(css(".leaps")) == ["1 point · 1 leap · longest chain 1"]
  expect tab.texts(css(".totals")) == ["2 threadings · 0 of 4 gates"]
}

test "getting out of the last tunnel after the engine earns one star, and there's no next tunnel" {
  set_time_limit(5m)
  tab = open_game()
  start_run(tab, :race, course: :woodhead)
  tab.resize(320, 240)
  tab.key_down("right")
  wait(10s)
  fly_to_replay(tab, [])
  expect tab.texts(css(".results h2")) == ["Out after the engine, in 58.37 s"]
  expect tab.texts(css(".totals")) == ["25 threadings · 1 of 10 gates · new best"]
  expect tab.count(css(".earned")) == 1
  expect tab.texts(css(".results button")) == ["Fly again", "Gate report", "Menu"]
}
