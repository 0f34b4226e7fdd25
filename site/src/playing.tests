// Helpers for the page's tests.
import test_tabs { BrowserTab, becomes_true, css, open_tab, wait }

pub fn open_game() -> BrowserTab {
  tab = open_tab("/")
  tab.resize(1000, 610)
  tab.set_frame_rate(10)
  tab
}

// Starts a race, and waits out the countdown.
pub fn start_race() -> BrowserTab {
  tab = open_game()
  wait(200ms)
  tab.click("Fly")
  wait(2s)
  tab
}

pub fn hold(tab: BrowserTab, key: Str, time: Duration) {
  tab.key_down(key)
  wait(time)
  tab.key_up(key)
}

// Flies the first tunnel to its replay with some keys held.
pub fn finish_race(keys: [Str]) -> BrowserTab {
  tab = start_race()
  fly_to_replay(tab, keys)
  tab
}

// Holds some keys for the rest of a race. A small window makes that quicker.
pub fn fly_to_replay(tab: BrowserTab, keys: [Str]) {
  tab.resize(320, 240)
  for key in keys { tab.key_down(key) }
  expect becomes_true(1m, () => tab.count(css(".deck")) == 1)
  for key in keys { tab.key_up(key) }
  tab.resize(1000, 610)
}

// The canvas covers 12.2 m from top to bottom.
pub fn pixels_per_meter(tab: BrowserTab) -> F64 { tab.bounding_box(css(".tunnel")).height / 12.2 }

// Whether the player's gold ring is drawn with its bottom and top at these heights, in meters.
pub fn shows_ring(tab: BrowserTab, bottom: F64, top: F64) -> Bool {
  shows_rims(tab, bottom, top) and not is_gold(tab, (bottom + top) / 2.0)
}

pub fn shows_rims(tab: BrowserTab, bottom: F64, top: F64) -> Bool {
  is_gold(tab, bottom) and is_gold(tab, top)
}

fn is_gold(tab: BrowserTab, y: F64) -> Bool {
  color = tab.color_at(css(".tunnel"), 300.0, (7.9 - y) * pixels_per_meter(tab))
  color.r > 200 and color.r > color.b + 40
}
