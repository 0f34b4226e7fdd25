import ./flying { flown, seesaw, tighten }
import ./pilot

const severn_seesaw = TrialScore { stars: 2, points: 147, ticks: 3880 }

test "trials go by stars, then points, then the shorter time, and a tie beats nothing" {
  (stars, points, ticks, is_best) = each(
    (2, 146, 3000, false),
    (2, 147, 3880, false),
    (2, 147, 3881, false),
    (1, 200, 3000, false),
    (2, 147, 3879, true),
    (2, 148, 4200, true),
    (3, 50, 4200, true),
  )
  expect TrialScore { stars, points, ticks }.beats(severn_seesaw) == is_best
}

test "a trial is saved once, under its own tunnel's name" {
  run = flown(:trial, :severn, seesaw)
  var bests = TrialBests {}
  expect bests.enter(run)
  expect not bests.enter(run)
  expect json.encode(bests) == `{"scores":{"severn":{"stars":2,"points":147,"ticks":3880}}}`
}

test "neither a trial that fades nor a race sets a record for the trial" {
  var bests = TrialBests {}
  expect not bests.enter(flown(:race, :primrose, pilot.steer))
  expect not bests.enter(flown(:trial, :primrose, tighten))
  expect not bests.enter(flown(:trial, :primrose, seesaw))
  expect bests == TrialBests {}
}

test "a damaged trial loses only itself" {
  damage = each(
    `{"stars":4,"points":60,"ticks":9}`,
    `{"stars":2,"ticks":9}`,
    `{"stars":2,"points":"many","ticks":9}`,
    "null",
    "[]",
  )
  whole = json.encode(severn_seesaw)
  saved = `{"scores":{"primrose":` + whole + `,"kilsby":` + damage + `,"severn":` + whole + `}}`
  bests = TrialBests.from_saved(saved) else panic("the rest can be read")
  expect Course.all.map(course => bests.best_in(course))
    == [some(severn_seesaw), none, some(severn_seesaw), none]
}

test "the pilot can win three stars in each tunnel's trial" {
  expect TrialScore.of(flown(:trial, each(Course.all), pilot.steer))?.stars == 3
}
