import test_tabs { css, open_tab, wait }

with test_tabs

test "the player's ring is drawn in gold, on a dark wall" {
  tab = open_tab("/")
  tab.resize(1000, 610)
  wait(50ms)

  // That's 50 pixels to a meter. The ring's middle is 4.4 m from the top, and its radius is 1 m.
  rim = tab.color_at(css(".tunnel"), 300.0, 170.0)
  expect rim.r > 200 and rim.r > rim.b + 40
  expect tab.color_at(css(".tunnel"), 300.0, 220.0).r < 150
}

test "the train runs under the ring, and there's open sky past the tunnel's end" {
  tab = open_tab("/")
  tab.resize(1000, 610)
  tab.set_frame_rate(8)
  wait(130ms)

  // This is the maroon side of a carriage, 2.76 m below the rings.
  side = tab.color_at(css(".tunnel"), 200.0, 533.0)
  expect (side.r, side.g, side.b) == (0x43, 0x1b, 0x1f)
  expect tab.color_at(css(".tunnel"), 990.0, 10.0).b < 40
  wait(30s)
  expect tab.color_at(css(".tunnel"), 990.0, 10.0).b > 180
}
