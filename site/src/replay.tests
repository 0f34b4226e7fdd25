import test_tabs { BoundingBox, BrowserTab, css, role, wait }
import ./layout { expect_words_clear, windows, words }
import ./picture { Picture, across_when_watching }
import ./playing { Trial, finish_race, fly_to_replay, open_game, open_phone, start_run }
import ./rules/braid { Braid, rank_of }
import ./rules/event { Event }
import ./rules/flying { flown, seesaw, tighten }
import ./rules/run { Run }

with test_tabs

fn position(tab: BrowserTab) -> Int {
  tab.value("Replay position").to_int() else panic("a slider holds a number")
}

test "the finish replays the race from its start, slowly, and stops at its end" {
  set_time_limit(3m)
  tab = finish_race(["right"])
  expect position(tab) < 60 and tab.is_visible("Pause the replay")
  expect tab.texts(css(".tally")) == ["0"] and tab.is_visible("Slow-motion replay")

  // Moving the slider stops the replay. A second of it is then 30 ticks, or 15 at a quarter speed.
  tab.type("Replay position", "840")
  wait(1s)
  expect tab.is_visible("14.00 s")
  expect tab.texts(role(:status)) == ["Signal missed on size: too tight"]
  tab.click("Play the replay")
  wait(1s)
  expect position(tab) == 870
  tab.click("¼×")
  wait(1s)
  expect position(tab) == 885
  tab.click("⅛×")
  wait(2s)
  expect position(tab) == 900

  tab.press_in("Replay position", "end")
  end = position(tab)
  (route, marker) = (tab.bounding_box(css(".route")), tab.bounding_box(css(".route .player")))
  expect (marker.x + marker.width / 2.0).is_near(route.x + route.width, 1.0)
  expect tab.is_visible("2 m behind")

  tab.type("Replay position", "{end - 5}")
  tab.click("Play the replay")
  wait(1s)
  expect position(tab) == end
  tab.click("Play the replay")
  expect position(tab) == 0
}

test "the braid marks each gate at its time, and ends with the winner's strand on top" {
  set_time_limit(3m)
  run = flown(:race, :primrose, tighten)
  tab = finish_race(["right"])
  tab.press_in("Replay position", "end")
  wait(200ms)
  size = tab.bounding_box(css(".braid"))
  marks = run.arrivals.map(arrival => {
    color = tab.color_at(css(".braid"), size.width * F64(arrival.tick) / F64(position(tab)), 2.0)
    if color.g > 150 { "green" } else if color.r > 150 { "red" } else { "nothing" }
  })

  expect marks == ["green", "red", "red", "red"]

  leader = tab.color_at(css(".braid"), size.width * 0.85, 9.0)
  expect (leader.r, leader.g, leader.b) == (255, 200, 87)
}

fn is_in_window(tab: BrowserTab, target: Str) -> Bool {
  (box, window) = (tab.bounding_box(target), tab.bounding_box(css("main")))
  0.0 <= box.x <= window.width - box.width and 0.0 <= box.y <= window.height - box.height
}

test "in a window of any shape, the replay can be watched while its slider is in reach" {
  set_time_limit(3m)
  tab = open_game()
  start_run(tab, each(Event.all))
  fly_to_replay(tab, ["right"])
  for width in [320, 390, 568, 640, 844, 1280] {
    for height in [800, 568, 390, 320, 240] {
      tab.resize(width, height)
      tab.scroll_by(css(".deck"), 0.0, 1000.0)
      expect tab.bounding_box(css(".tunnel")).height >= 90.0
      expect is_in_window(tab, css(".tunnel")) and is_in_window(tab, "Replay position")
      expect not tab.overflows_horizontally(css("main, .deck"))

      // The player's ring is three fifths of the way across, at any height.
      lane = BoundingBox { x: 0.6 * F64(width) - 10.0, y: 0.0, width: 20.0, height: F64(height) }
      expect not tab.bounding_box(css(".replay-label")).overlaps(lane)
    }
  }
}

// Flies Severn along the floor until the ring fades, and then watches it come to the first signal.
fn watch_first_signal(event: Event, width: Int, height: Int) -> BrowserTab {
  tab = open_phone(width, height)
  start_run(tab, event, course: :severn)
  fly_to_replay(tab, ["right", "down"])
  tab.resize(width, height)
  tab.click("Gate report")
  tab.click("Watch Signal 1")
  tab
}

const missed_signal = "Signal missed on size and position: too tight, too low"

test "on a small phone, the replay's verdict is clear of the ring for its three seconds" {
  set_time_limit(3m)
  (event, width, height) = each((Event.trial, 320, 568), (Event.race, 375, 553))
  tab = watch_first_signal(event, width, height)
  for (tick, is_up) in [(402, false), (403, true), (582, true), (583, false)] {
    tab.type("Replay position", "{tick}")
    expect tab.is_visible("Slow-motion replay") and tab.is_visible(missed_signal) == is_up
    expect_words_clear(tab)
  }
}

test "in any window, the replay's label and verdict are whole, apart and clear of the air" {
  set_time_limit(5m)
  tab = watch_first_signal(each(Event.all), 1000, 610)
  tab.type("Replay position", "403")
  for (width, height) in windows() {
    tab.resize(width, height)
    expect tab.texts(words()).sorted() == [missed_signal, "Slow-motion replay"]
    expect_words_clear(tab)
  }
}

// Whether a spark shows on this tick, at this height and within 40 pixels of the player's ring.
fn shows_spark(tab: BrowserTab, tick: Int, y: F64) -> Bool {
  tab.type("Replay position", "{tick}")
  wait(200ms)
  picture = Picture(tab, across: across_when_watching)
  colors = List.filled_by(40, i => picture.color_at(F64(2 * i - 40) / picture.meter, y))
  colors.any(color => (color.r, color.g, color.b) == (0xff, 0xe9, 0xb0))
}

// The color of the player's strand at each of these ticks. The braid has a margin of 9 pixels above
// and below.
fn bead_colors(tab: BrowserTab, run: Run, ticks: [Int]) -> List<(Int, Int, Int)> {
  wait(200ms)
  size = tab.bounding_box(css(".braid"))
  pixels_per_rank = (size.height - 18.0) / Braid.of(run.film).last_rank()
  ticks.map(tick => {
    frame = run.film.frames[tick]
    x = size.width * F64(tick) / F64(run.now.tick)
    color = tab.color_at(css(".braid"), x, 9.0 + rank_of(frame.player, frame) * pixels_per_rank)
    (color.r, color.g, color.b)
  })
}

const white = (255, 255, 255)
const pink = (255, 143, 224)

test "each threading has a bead on the braid, and sparks fly once it counts" {
  set_time_limit(3m)
  run = flown(:race, :primrose, tighten)
  tab = finish_race(["right"])
  ticks = run.threadings.map(threading => threading.tick)
  expect bead_colors(tab, run, ticks) == List.filled(ticks.size, white)

  tick = run.threadings[0].tick
  y = run.film.frames[tick].player.y
  expect [-1, 5, 45].map(later => shows_spark(tab, tick + later, y)) == [false, true, false]
}

test "on a trial's braid, a leap is pink and a plain threading is white" {
  set_time_limit(5m)
  run = flown(:trial, :primrose, seesaw)
  tab = open_game()
  var trial = Trial(tab, :primrose)
  trial.fly_to(tab, 2951, seesaw)
  fly_to_replay(tab, [])
  expect bead_colors(tab, run, [184, 234, 292, 350, 410, 472, 533])
    == [white] + List.filled(6, pink)
}

fn chosen_pace(tab: BrowserTab) -> List<Text> { tab.texts(css(".replay [aria-pressed=true]")) }

fn ticks_in_two_seconds(tab: BrowserTab) -> Int {
  tab.type("Replay position", "100")
  tab.click("Play the replay")
  wait(2s)
  position(tab) - 100
}

test "the replay's speed is kept for the next run, but not after a reload" {
  set_time_limit(5m)
  keys = ["right", "down"]
  tab = finish_race(keys)
  tab.click("⅛×")
  tab.click("Fly again")
  fly_to_replay(tab, keys)
  expect chosen_pace(tab) == ["⅛×"] and ticks_in_two_seconds(tab) == 15

  tab.reload()
  start_run(tab, :race)
  fly_to_replay(tab, keys)
  expect chosen_pace(tab) == ["½×"] and ticks_in_two_seconds(tab) == 60
}
