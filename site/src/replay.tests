import test_tabs { BrowserTab, css, role, wait }
import ./playing { finish_race }

with test_tabs

fn position(tab: BrowserTab) -> Int {
  tab.value("Replay position").to_int() else panic("a slider holds a number")
}

test "the finish replays the race from its start, slowly, and stops at its end" {
  set_time_limit(3m)
  tab = finish_race(["right"])
  expect position(tab) < 60 and tab.is_visible("Pause the replay")
  expect tab.texts(css(".tally")) == ["0"]

  // Moving the slider stops the replay. A second of it is then 30 ticks, or 15 at a quarter speed.
  tab.type("Replay position", "840")
  wait(1s)
  expect tab.is_visible("14.00 s")
  expect tab.texts(role(:status)) == ["Signal missed on size: too tight"]
  tab.click("Play the replay")
  wait(1s)
  expect position(tab) == 870
  tab.click("¼×")
  wait(1s)
  expect position(tab) == 885

  tab.press_in("Replay position", "end")
  end = position(tab)
  tab.type("Replay position", "{end - 5}")
  tab.click("Play the replay")
  wait(1s)
  expect position(tab) == end
  tab.click("Play the replay")
  expect position(tab) == 0
}
