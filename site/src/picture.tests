// Helpers that read what's painted on the tunnel's canvas.
import test_tabs { BrowserTab, TestColor, css }

// These are the tests' own figures, so that a change to paint/camera.stet doesn't go unseen. The
// picture covers at least this many meters each way, up to `highest` above the floor, and this
// share of any more height goes on top.
const least_width = 15.0
const least_height = 12.2
const highest = 7.9
const share_above = 0.35

// The player's ring is this share of the way across, in a run and then in its replay or the menu.
pub const across_in_run = 0.3
pub const across_when_watching = 0.6

// `meter` and `ring_x` are in pixels, and `top` is in meters above the floor.
pub data Picture { tab: BrowserTab, meter: F64, ring_x: F64, top: F64 }

pub fn Picture.new(tab: BrowserTab, across: F64 = across_in_run) -> Picture {
  size = tab.bounding_box(css(".tunnel"))
  meter = min(size.width / least_width, size.height / least_height)
  top = highest + (size.height / meter - least_height) * share_above
  Picture { tab, meter, ring_x: size.width * across, top }
}

// The color this many meters ahead of the player's ring, and above the floor.
pub fn Picture.color_at(self, ahead: F64, y: F64) -> TestColor {
  @tab.color_at(css(".tunnel"), @ring_x + ahead * @meter, (@top - y) * @meter)
}

pub fn Picture.is_steam(self, ahead: F64, y: F64) -> Bool { @color_at(ahead, y).b > 150 }

// Pink is the color of leaps.
pub fn Picture.is_pink(self, ahead: F64, y: F64) -> Bool {
  color = @color_at(ahead, y)
  (color.r, color.g, color.b) == (255, 143, 224)
}

fn Picture.is_gold(self, y: F64) -> Bool {
  color = @color_at(0.0, y)
  color.r > 200 and color.r > color.b + 40
}

// Whether the player's gold ring is drawn with its bottom and top at these heights, in meters.
pub fn shows_ring(tab: BrowserTab, bottom: F64, top: F64) -> Bool {
  shows_rims(tab, bottom, top) and not Picture(tab).is_gold((bottom + top) / 2.0)
}

pub fn shows_rims(tab: BrowserTab, bottom: F64, top: F64) -> Bool {
  picture = Picture(tab)
  picture.is_gold(bottom) and picture.is_gold(top)
}
