import test_tabs { css, open_tab, wait }

with test_tabs

test "the player's ring is drawn in gold, on a dark wall" {
  tab = open_tab("/")
  tab.resize(1000, 610)
  wait(50ms)

  // That's 50 pixels to a meter. The ring's middle is 4.4 m from the top, and its radius is 1 m.
  rim = tab.color_at(css(".tunnel"), 300.0, 170.0)
  expect rim.r > 200 and rim.r > rim.b + 40
  expect tab.color_at(css(".tunnel"), 300.0, 220.0).r < 150
}
