// Helpers for the tests of what can be seen in a window.
import test_tabs { BoundingBox, BrowserTab, css }
import ./paint/camera { Camera }
import ./rules/ring { roof }

// The smallest windows, both sides of each size at which the layout changes, and some large ones.
const widths = [320, 390, 559, 568, 639, 640, 844, 1280, 2560]
const heights = [320, 375, 480, 559, 568, 667, 800, 1400]

// "Any window" is at least 320 by 568, or at least 568 by 320.
pub fn windows() -> List<(Int, Int)> {
  widths
    .flat_map(width => heights.map(height => (width, height)))
    .filter(((width, height)) => max(width, height) >= 568)
}

pub fn encloses(outer: BoundingBox, inner: BoundingBox) -> Bool {
  outer.x <= inner.x <= outer.x + outer.width - inner.width
    and outer.y <= inner.y <= outer.y + outer.height - inner.height
}

// Where the picture has the air between the floor and the roof.
fn air(tab: BrowserTab) -> BoundingBox {
  picture = tab.bounding_box(css(".tunnel"))
  camera = Camera(picture.width, picture.height, 0.0, 0.0)
  BoundingBox {
    ..picture,
    y: picture.y + (camera.top - roof) * camera.scale,
    height: roof * camera.scale,
  }
}

// All the words that are laid over the picture, but for the countdown and the closing banner.
pub fn words() -> Text { css(".stage p:not(.banner)") }

// Each is whole, and covers neither the air nor another.
pub fn expect_words_clear(tab: BrowserTab) {
  (stage, flown_in) = (tab.bounding_box(css(".stage")), air(tab))
  expect encloses(tab.bounding_box(css("main")), stage)
  expect not tab.overflows_horizontally(words())
  boxes = tab.bounding_boxes(words())
  for i, box in boxes {
    expect not box.overlaps(flown_in)
    expect encloses(stage, box)
    expect not boxes[..i].any(other => other.overlaps(box))
  }
}
