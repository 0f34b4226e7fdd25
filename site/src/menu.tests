import test_tabs { BrowserTab, css, role, wait }
import ./playing { hold, open_game, start_race }

with test_tabs

fn choose(tab: BrowserTab, title: Str) { tab.click(css("[role=tab]", text: title)) }

test "the chosen tunnel is the one that's flown, and only the first has tips" {
  tab = open_game()
  expect tab.texts(css(".facts")) == ["200 m · 4 gates"] and tab.count(css(".earned")) == 0
  choose(tab, "Severn")
  expect tab.texts(css(".facts")) == ["290 m · 8 gates"]
  tab.click("Fly")
  expect tab.texts(role(:heading)) == ["Severn"] and tab.is_visible("0 of 8")
  expect tab.count(css(".lesson")) == 0
}

test "each tunnel shows its own best run" {
  tab = open_game()
  tab.store(:local, "bests", `{"scores":{"kilsby":{"stars":3,"ticks":2415}}}`)
  expect tab.texts(css(".facts")) == ["200 m · 4 gates"]
  choose(tab, "Kilsby")
  expect tab.texts(css(".facts")) == ["250 m · 6 gates · best run 40.25 s"]
  expect tab.count(css("[aria-selected=true] .earned")) == 3 and tab.count(css(".earned")) == 3
}

test "records that can't be read don't stop the game" {
  tab = open_game()
  tab.store(:local, "bests", `{"scores":{"primrose":{"stars":99}}}`)
  tab.reload()
  expect tab.texts(css(".facts")) == ["200 m · 4 gates"]
}

test "stars are kept, even if the page is reloaded just after the line" {
  set_time_limit(3m)
  tab = start_race()
  tab.resize(390, 400)
  hold(tab, "right", 30500ms)
  expect tab.is_visible("First out!")
  tab.reload()
  expect tab.count(css("[aria-selected=true] .earned")) == 2
}
