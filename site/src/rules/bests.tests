import ./flying { flown, has_ended, seesaw, tighten }
import ./goal { stars_of }
import ./pilot
import ./score { RaceScore, TrialScore }

// These names are in players' browsers, so a tunnel that's renamed would lose its record.
test "a run is saved under its own tunnel's name" {
  (course, name) = each(
    (Course.primrose, "primrose"),
    (Course.kilsby, "kilsby"),
    (Course.severn, "severn"),
    (Course.woodhead, "woodhead"),
  )
  run = flown(:race, course, pilot.steer, until: has_ended)
  var bests = Bests<RaceScore> {}
  expect bests.enter(run)
  expect not bests.enter(run)
  expect bests.scores.size == 1
    and bests.scores.get(name) == RaceScore { stars: 3, ticks: run.now.tick }
}

test "a trial is saved once, under its own tunnel's name" {
  run = flown(:trial, :severn, seesaw)
  var bests = Bests<TrialScore> {}
  expect bests.enter(run)
  expect not bests.enter(run)
  expect json.encode(bests) == `{"scores":{"severn":{"stars":2,"points":147,"ticks":3880}}}`
}

test "a trial that earns stars sets no record for the race" {
  run = flown(:trial, :severn, seesaw)
  var bests = Bests<RaceScore> {}
  expect stars_of(run) == 2
  expect not bests.enter(run)
  expect bests == Bests<RaceScore> {}
}

test "neither a trial that fades nor a race sets a record for the trial" {
  var bests = Bests<TrialScore> {}
  expect not bests.enter(flown(:race, :primrose, pilot.steer))
  expect not bests.enter(flown(:trial, :primrose, tighten))
  expect not bests.enter(flown(:trial, :primrose, seesaw))
  expect bests == Bests<TrialScore> {}
}

test "a damaged trial loses only itself" {
  damage = each(
    `{"stars":4,"points":60,"ticks":9}`,
    `{"stars":2,"ticks":9}`,
    `{"stars":2,"points":"many","ticks":9}`,
    "null",
    "[]",
  )
  score = TrialScore { stars: 2, points: 147, ticks: 3880 }
  whole = json.encode(score)
  saved = `{"scores":{"primrose":` + whole + `,"kilsby":` + damage + `,"severn":` + whole + `}}`
  bests = Bests<TrialScore>.from_saved(saved) else panic("the rest can be read")
  expect Course.all.map(course => bests.best_in(course)) == [some(score), none, some(score), none]
}
