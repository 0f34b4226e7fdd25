import test_tabs { becomes_true, css, role, wait }
import ./playing { Trial, hold, open_game, open_phone, start_race, start_run, wait_for_tick }
import ./rules/flying { seesaw, tighten }

with test_tabs

test "the gauges at the start" {
  tab = open_game()
  tab.click("Fly")
  expect tab.texts(css(".gauges dd")) == ["100%", "0 km/h", "0", "0 of 4", "44 m ahead", "0.00 s"]
  expect tab.has_text(css(".tip"), "You're the gold ring.")

  // The engine starts 44 m into a tunnel of 200.
  (route, engine) = (tab.bounding_box(css(".route")), tab.bounding_box(css(".route .engine")))
  expect (engine.x + engine.width / 2.0).is_near(route.x + route.width * 0.22, 1.0)
}

// Half a second of tightening leaves 0.959 of the steam, which is 95.2% of what the ring can lose,
// and the gauge rounds up. It makes 3 m/s from the draft and 4 m/s by itself, which is 25 km/h.
test "tightening speeds the ring up, and takes it through the first puff and the first hoop" {
  tab = start_race()
  tab.key_down("right")
  wait(500ms)
  expect tab.texts(css(".gauges dd"))[..3] == ["96%", "25 km/h", "0"]
  wait(4500ms)
  expect tab.texts(css(".tally")) == ["1"]
  expect tab.texts(css(".advice")) == ["Hoop ahead: hold steady"]
  wait(3s)
  expect tab.texts(role(:status)) == ["Hoop cleared"] and tab.is_visible("1 of 4")
  expect (tab.count(css(".gate.cleared")), tab.count(css(".gate.missed"))) == (1, 0)
}

test "a hoop that's missed for its size says so" {
  tab = start_race()
  hold(tab, "left", 16s)
  expect tab.texts(role(:status)) == ["Hoop missed on size: too wide"] and tab.is_visible("0 of 4")
  expect (tab.count(css(".gate.cleared")), tab.count(css(".gate.missed"))) == (0, 1)
}

test "a hoop that's missed for its position says so" {
  tab = start_race()
  tab.key_down("right")
  hold(tab, "down", 10s)
  expect tab.texts(role(:status)) == ["Hoop missed on position: too low"]
}

test "a hoop that's missed for both its size and its position says so" {
  tab = start_race()
  tab.key_down("left")
  hold(tab, "up", 16s)
  expect tab.texts(role(:status)) == ["Hoop missed on size and position: too wide, too high"]
  expect (tab.count(css(".notices .cleared")), tab.count(css(".notices .missed"))) == (0, 1)
  expect (tab.count(css(".gate.cleared")), tab.count(css(".gate.missed"))) == (0, 1)
}

test "a miss that ends the race still says why, and the route marks each gate's own verdict" {
  set_time_limit(3m)
  tab = start_race()
  tab.resize(320, 240)
  tab.key_down("left")
  expect becomes_true(1m, () => tab.is_visible("Out of steam"))
  expect tab.is_visible("Signal missed on size: too wide")
  expect tab.count(css(".gate.cleared:nth-child(2)")) == 1
  expect (tab.count(css(".gate.cleared")), tab.count(css(".gate.missed"))) == (1, 3)
}

test "the clock stands still in a pause" {
  tab = start_race()
  wait(1s)
  tab.click("Pause")
  before = tab.texts(css(".gauges dd"))
  wait(2s)
  expect tab.texts(css(".gauges dd")) == before
  expect before[5] is "0.98 s" | "1.00 s"
}

test "the route marks each gate at its distance" {
  tab = open_game()
  tab.click("Fly")
  route = tab.bounding_box(css(".route"))
  distances = tab.bounding_boxes(css(".route .gate")).map(mark => {
    ((mark.x + mark.width / 2.0 - route.x) / route.width * 200.0).round()
  })

  expect distances == [50.0, 95.0, 135.0, 175.0]
}

test "in a trial, the Points gauge takes the Engine's place, even on an upright phone" {
  tab = open_game()
  start_run(tab, :trial)
  expect tab.texts(css(".gauges dt")) == ["Steam", "Speed", "Threadings", "Gates", "Points", "Time"]
  expect tab.texts(css(".gauges dd")) == ["100%", "0 km/h", "0", "0 of 4", "0", "0.00 s"]
  tab.resize(320, 568)
  expect tab.is_visible("Points") and not tab.overflows_horizontally(css("main, .gauges"))
}

// By tick 1500, most of the gauges are as wide as they get.
test "at any width, a trial's gauges and buttons are all in view, and none hides another" {
  set_time_limit(5m)
  tab = if each(false, true) { open_phone(1000, 610) } else { open_game() }
  var trial = Trial(tab, :primrose)
  trial.call_for(tab, 10, seesaw)
  trial.fly_to(tab, 1500, seesaw)
  for width in [320, 360, 390, 430, 480, 520, 559, 560, 640, 667, 700, 720, 768, 844, 1024] {
    tab.resize(width, 800)
    expect not tab.overflows_horizontally(css("main, .gauges, .gauges > div"))
    boxes = tab.bounding_boxes(css(".gauges > div, .bar-buttons button"))
    expect boxes.size >= 8
    for i, box in boxes {
      expect 0.0 <= box.x and box.x + box.width <= F64(width)
      expect not boxes[..i].any(other => other.overlaps(box))
    }
  }
}

test "the Engine gauge says level while the ring is within half a meter of the chimney" {
  set_time_limit(3m)
  tab = open_game()
  start_run(tab, :race)
  tab.resize(320, 240)
  tab.key_down("right")
  wait_for_tick(tab, 1320)
  tab.resize(1000, 610)
  for (tick, gap) in [(1337, "1 m ahead"), (1338, "level"), (1355, "level"), (1356, "1 m behind")] {
    wait_for_tick(tab, tick)
    expect tab.texts(css(".gauges > div"))[4] == "Engine {gap}"
  }
}

test "the Steam gauge turns red at 20%" {
  set_time_limit(3m)
  tab = open_game()
  var trial = Trial(tab, :primrose)
  for (tick, steam, red_gauges) in [(687, "21%", 0), (688, "20%", 1)] {
    trial.fly_to(tab, tick, tighten)
    expect tab.texts(css(".steam dd")) == [steam] and tab.count(css(".steam.low")) == red_gauges
  }
}
