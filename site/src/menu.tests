import json
import test_tabs { BrowserTab, becomes_true, css, role, wait }
import ./playing { Trial, choose_tunnel, fly_to_replay, hold, open_game, start_race, start_run }
import ./rules/flying { take_turns }
import ./rules/score { RaceScore }

with test_tabs

fn stars_shown(tab: BrowserTab) -> List<Int> {
  List.filled_by(4, i => tab.count(css("[role=tab]:nth-of-type({i + 1}) .earned")))
}

test "the chosen tunnel is the one that's flown, and only the first has tips" {
  tab = open_game()
  expect tab.texts(role(:tab)) == ["Primrose Hill", "Kilsby", "Severn", "Woodhead"]
  expect tab.texts(css(".facts")) == ["200 m · 4 gates"] and tab.count(css(".earned")) == 0
  choose_tunnel(tab, :severn)
  expect tab.texts(css(".facts")) == ["290 m · 8 gates"]
  tab.click("Fly")
  expect tab.texts(role(:heading)) == ["Severn"] and tab.is_visible("0 of 8")
  expect tab.count(css(".tip")) == 0
}

test "each tunnel shows its own best run" {
  tab = open_game()
  tab.store(:local, "bests", `{"scores":{"kilsby":{"stars":3,"ticks":2415}}}`)
  expect tab.texts(css(".facts")) == ["200 m · 4 gates"]
  choose_tunnel(tab, :kilsby)
  expect tab.texts(css(".facts")) == ["250 m · 6 gates · best run 40.25 s"]
  expect tab.count(css("[aria-selected=true] .earned")) == 3 and tab.count(css(".earned")) == 3
}

test "records that can't be read don't stop the game" {
  tab = open_game()
  tab.store(:local, "bests", `{"scores":{"primrose":{"stars":99}}}`)
  tab.reload()
  expect tab.texts(css(".facts")) == ["200 m · 4 gates"]
}

test "whichever records can't be read, and for whatever reason, the rest are shown" {
  set_time_limit(3m)
  tab = open_game()
  earned = [("primrose", 1), ("kilsby", 3), ("severn", 2), ("woodhead", 3)]
  for damage in [`{"stars":4,"ticks":9}`, `{"stars":2}`, `{"stars":2,"ticks":1.5}`, "null", "[]"] {
    // Each bit says whether one tunnel's record is whole.
    for bits in 0..16 {
      var entries = List<Text>(), expected = List<Int>()
      for i, (name, stars) in earned {
        is_whole = (bits >> i) % 2 == 1
        record: Text = if is_whole { json.encode(RaceScore { stars, ticks: 2400 }) } else { damage }
        entries.push("{json.quote(name)}:{record}")
        expected.push(if is_whole { stars } else { 0 })
      }

      tab.store(:local, "bests", `{"scores":{` + entries.join(",") + `}}`)
      expect stars_shown(tab) == expected
    }
  }
}

test "a run that's saved beside a record that can't be read leaves the good ones in place" {
  set_time_limit(3m)
  tab = start_race()
  tab.store(:local, "bests", `{"scores":{"kilsby":{"stars":3,"ticks":2415},"severn":{"stars":4}}}`)
  fly_to_replay(tab, ["right"])
  tab.reload()
  expect stars_shown(tab) == [2, 3, 0, 0]
  expect tab.stored(:local, "bests.replaced") is some(kept) and kept.contains(`{"stars":4}`)
}

// The pilot gets out with three stars some nine seconds after the page opens, and then starts over.
test "the pilot's run behind the menu earns the player nothing" {
  tab = open_game()
  tab.resize(320, 568)
  wait(20s)
  expect tab.count(css(".earned")) == 0 and tab.stored(:local, "bests") is none
}

test "stars are kept, even if the page is reloaded just after the line" {
  set_time_limit(3m)
  tab = start_race()
  tab.resize(390, 400)
  hold(tab, "right", 30500ms)
  expect tab.is_visible("First out!")
  tab.reload()
  expect tab.count(css("[aria-selected=true] .earned")) == 2
}

test "runs in two tabs at once are each saved for their own tunnel" {
  set_time_limit(3m)
  (first, second) = (open_game(), open_game())
  for (tab, course) in [(first, Course.kilsby), (second, Course.severn)] {
    start_run(tab, :race, course: course)
    tab.resize(320, 240)
    tab.key_down("right")
  }

  expect becomes_true(1m, () => second.is_visible("Daylight!"))
  fly_to_replay(second, [])
  expect first.texts(css(".results h2")) == ["First out, in 38.60 s!"]
  expect second.texts(css(".results h2")) == ["Out after the engine, in 46.63 s"]

  second.reload()
  for (course, stars, facts) in [
    (Course.primrose, 0, "200 m · 4 gates"),
    (Course.kilsby, 2, "250 m · 6 gates · best run 38.60 s"),
    (Course.severn, 1, "290 m · 8 gates · best run 46.63 s"),
    (Course.woodhead, 0, "340 m · 10 gates"),
  ] {
    choose_tunnel(second, course)
    expect second.texts(css(".facts")) == [facts]
    expect second.count(css("[aria-selected=true] .earned")) == stars
    expect second.count(css(".earned")) == 3
  }
}

fn chosen_event(tab: BrowserTab) -> List<Text> { tab.texts(css(".events [aria-pressed=true]")) }

test "the menu opens on Race, and explains the trial without a word of beating the train" {
  tab = open_game()
  expect chosen_event(tab) == ["Race"] and tab.has_text(css(".pitch"), "beat the train")
  choose_tunnel(tab, :severn)
  tab.click("Trial")
  expect chosen_event(tab) == ["Trial"] and tab.texts(css(".facts")) == ["290 m · 8 gates"]
  expect tab.has_text(css(".pitch"), "only leaps bring steam and points")
  expect not tab.has_text(css(".title-card"), "beat the train")
  tab.reload()
  expect chosen_event(tab) == ["Race"]
}

test "R, Start again and the pause's Menu keep the event" {
  event = each(Event.all)
  tab = open_game()
  start_run(tab, event)
  tab.press("r")
  expect tab.is_visible("Points") == (event == :trial)
  tab.click("Pause")
  tab.click("Start again")
  expect tab.is_visible("Points") == (event == :trial)
  tab.click("Pause")
  tab.click("Menu")
  expect chosen_event(tab) == [event.label]
}

test "each event shows its own records, and a damaged one of either kind loses only itself" {
  tab = open_game()
  tab.store(:local, "bests", `{"scores":{"primrose":{"stars":1,"ticks":2415},"kilsby":null}}`)
  tab.store(
    :local,
    "trials",
    `{"scores":{"primrose":{"stars":2},"kilsby":{"stars":3,"points":50,"ticks":4200}}}`,
  )
  choose_tunnel(tab, :kilsby)
  expect stars_shown(tab) == [1, 0, 0, 0] and tab.texts(css(".facts")) == ["250 m · 6 gates"]
  tab.click("Trial")
  expect stars_shown(tab) == [0, 3, 0, 0]
  expect tab.texts(css(".facts")) == ["250 m · 6 gates · best run 50 points in 70.00 s"]
}

test "a trial is saved beside a race from before there were trials" {
  set_time_limit(5m)
  old_save = `{"scores":{"primrose":{"stars":2,"ticks":1781}}}`
  tab = open_game()
  tab.store(:local, "bests", old_save)
  tab.reload()
  expect stars_shown(tab) == [2, 0, 0, 0]
  tab.click("Trial")
  expect stars_shown(tab) == [0, 0, 0, 0]

  var trial = Trial(tab, :primrose)
  trial.fly_to(tab, 2494, take_turns)
  fly_to_replay(tab, [])
  tab.click("Next tunnel")
  expect tab.texts(role(:heading)) == ["Kilsby"] and tab.is_visible("Points")

  tab.reload()
  expect stars_shown(tab) == [2, 0, 0, 0] and tab.stored(:local, "bests") == old_save
  expect tab.texts(css(".facts")) == ["200 m · 4 gates · best run 29.68 s"]
  tab.click("Trial")
  expect stars_shown(tab) == [2, 0, 0, 0]
  expect tab.texts(css(".facts")) == ["200 m · 4 gates · best run 143 points in 41.58 s"]
}

test "a trial and a race in the same tunnel, in two tabs at once, are both saved" {
  set_time_limit(5m)
  racer = open_game()
  racer.click("Fly")
  racer.resize(320, 240)
  racer.key_down("right")

  leaper = open_game()
  var trial = Trial(leaper, :primrose)
  trial.fly_to(leaper, 2494, take_turns)
  wait(200ms)
  expect racer.stored(:local, "bests") == `{"scores":{"primrose":{"stars":2,"ticks":1781}}}`
  expect racer.stored(:local, "trials")
    == `{"scores":{"primrose":{"stars":2,"points":143,"ticks":2495}}}`
}
