import test_tabs { css, wait }
import ./picture { Picture, shows_ring }
import ./playing { hold, open_game, start_race }

with test_tabs

test "the ring waits over the train while the race is counted in" {
  tab = open_game()
  tab.press("enter")
  expect tab.texts(css(".countdown")) == ["3"]
  hold(tab, "up", 1700ms)
  expect tab.texts(css(".countdown")) == ["1"] and shows_ring(tab, 2.5, 4.5)

  // This is the maroon side of a carriage, 2.76 m below the rings.
  side = Picture(tab).color_at(-2.2, -2.76)
  expect (side.r, side.g, side.b) == (0x43, 0x1b, 0x1f)
  wait(500ms)
  expect tab.count(css(".countdown")) == 0
}

test "behind the menu, the pilot flies out to the open sky" {
  tab = open_game()
  wait(300ms)
  expect tab.color_at(css(".tunnel"), 990.0, 10.0).b < 40
  wait(9s)
  expect tab.color_at(css(".tunnel"), 990.0, 10.0).b > 180
}

test "leaving the tab pauses a race, and Escape carries on" {
  tab = start_race()
  tab.hide()
  tab.show()
  expect tab.is_visible("Carry on")
  tab.press("escape")
  expect not tab.is_visible("Carry on")
  hold(tab, "up", 500ms)
  expect shows_ring(tab, 3.9, 5.9)
}

test "the menu and the race fit a small phone" {
  tab = open_game()
  tab.resize(320, 568)
  expect not tab.overflows_horizontally(css("main, .title-card"))
  tab.click("Fly")
  expect not tab.overflows_horizontally(css("main, .gauges"))
}

test "nothing breaks when the page is used at random" {
  set_time_limit(3m)
  open_game().run_random_steps(40)
}
