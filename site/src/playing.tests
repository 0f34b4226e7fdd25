// Helpers for the page's tests.
import test_tabs { BrowserTab, becomes_true, css, open_blank_tab, open_tab, wait }
import ./rules/course { Course }
import ./rules/event { Event }
import ./rules/run { Run }
import ./rules/steering { Steering }

pub fn open_game() -> BrowserTab {
  tab = open_tab("/")
  tab.resize(1000, 610)
  tab.set_frame_rate(10)
  tab
}

// A touch screen has taller buttons, which leave less room for the rest.
pub fn open_phone(width: Int, height: Int) -> BrowserTab {
  tab = open_blank_tab()
  tab.add_touch_screen()
  tab.visit("/")
  tab.resize(width, height)
  tab.set_frame_rate(10)
  tab
}

pub fn choose_tunnel(tab: BrowserTab, course: Course) {
  tab.click(css("[role=tab]", text: course.title))
}

// Clicks through the menu, which starts the countdown.
pub fn start_run(tab: BrowserTab, event: Event, course: Course = :primrose) {
  tab.click(event.label)
  choose_tunnel(tab, course)
  tab.click("Fly")
}

// Opens the game, starts Primrose Hill's race, and waits for just as long as the countdown takes.
pub fn start_race() -> BrowserTab {
  tab = open_game()
  wait(200ms)
  start_run(tab, :race)
  wait(2s)
  tab
}

// Starts Primrose Hill's trial, and waits until the spare puff can be called.
pub fn start_trial(tab: BrowserTab) {
  start_run(tab, :trial)
  wait(2200ms)
}

pub fn wait_for_result(tab: BrowserTab) {
  expect becomes_true(1m, () => tab.count(css(".deck")) == 1)
}

pub fn hold(tab: BrowserTab, key: Str, time: Duration) {
  tab.key_down(key)
  wait(time)
  tab.key_up(key)
}

// Flies the first tunnel to its replay with some keys held.
pub fn finish_race(keys: [Str]) -> BrowserTab {
  tab = start_race()
  fly_to_replay(tab, keys)
  tab
}

// Holds some keys for the rest of a run. A small window makes that quicker.
pub fn fly_to_replay(tab: BrowserTab, keys: [Str]) {
  tab.resize(320, 240)
  for key in keys { tab.key_down(key) }
  wait_for_result(tab)
  for key in keys { tab.key_up(key) }
  tab.resize(1000, 610)
}

// The tick that the Time gauge shows.
pub fn shown_tick(tab: BrowserTab) -> Int {
  seconds = tab.texts(css(".gauges dd")).last()?.strip_suffix(" s")?.to_float()
    else panic("the last gauge shows the time")
  (seconds * 60.0).round().to_int_clamped()
}

// Lets the page run until it's part of the way from this tick to the next, which it has then flown.
pub fn wait_for_tick(tab: BrowserTab, tick: Int) {
  if shown_tick(tab) >= tick { return }
  expect becomes_true(2m, () => shown_tick(tab) >= max(tick - 12, 1))

  // Now two frames are shorter than a tick.
  tab.set_frame_rate(125)
  expect becomes_true(1s, () => shown_tick(tab) >= tick)
  wait(8ms)
  expect shown_tick(tab) == tick
  tab.set_frame_rate(10)
}

// A trial on the page. Its twin is flown by the rules alone, to find the ticks for changing keys.
pub type Trial { pub readonly twin: Run, keys: List<Text> = ["right"] }

// Starts a trial from the menu, with → held. A small window makes it quicker.
pub fn Trial.new(tab: BrowserTab, course: Course) -> Trial {
  start_run(tab, :trial, course: course)
  tab.resize(320, 240)
  tab.key_down("right")
  Trial { twin: Run(course, event: :trial) }
}

fn keys_for(steering: Steering) -> List<Text> {
  var keys: List<Text> = [if steering.widen > 0.0 { "left" } else { "right" }]
  if steering.climb != 0.0 {
    keys.push(if steering.climb > 0.0 { "up" } else { "down" })
  }

  keys
}

// Holds ← or →, and perhaps ↑ or ↓, as `steer` says, until the page shows this tick.
pub fn Trial.fly_to(edit self, tab: BrowserTab, tick: Int, steer: fn(Run) -> Steering) {
  while @twin.now.tick <= tick {
    steering = steer(@twin)
    keys = keys_for(steering)
    if keys != @keys {
      wait_for_tick(tab, @twin.now.tick - 1)
      for key in @keys { tab.key_up(key) }
      for key in keys { tab.key_down(key) }
      @keys = keys
    }

    @twin.advance(steering)
  }

  wait_for_tick(tab, tick)
}

// Flies on, and presses Space so that the spare puff would appear on this tick.
pub fn Trial.call_for(edit self, tab: BrowserTab, tick: Int, steer: fn(Run) -> Steering) {
  @fly_to(tab, tick - 2, steer)
  tab.press("space")
  @twin.call_spare()
}
