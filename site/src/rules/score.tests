import ./course { Course }
import ./flying { flown }
import ./pilot

test "more stars beat a faster time, and a tie beats nothing" {
  best = RaceScore { stars: 2, ticks: 1800 }
  expect each(RaceScore { stars: 3, ticks: 2500 }, RaceScore { stars: 2, ticks: 1799 }).beats(best)
  expect not each(RaceScore { stars: 1, ticks: 100 }, best).beats(best)
}

test "trials go by stars, then points, then the shorter time, and a tie beats nothing" {
  (stars, points, ticks, is_best) = each(
    (2, 146, 3000, false),
    (2, 147, 3880, false),
    (2, 147, 3881, false),
    (1, 200, 3000, false),
    (2, 147, 3879, true),
    (2, 148, 4200, true),
    (3, 50, 4200, true),
  )
  best = TrialScore { stars: 2, points: 147, ticks: 3880 }
  expect TrialScore { stars, points, ticks }.beats(best) == is_best
}

test "the pilot can win three stars in each tunnel's trial" {
  expect TrialScore.of(flown(:trial, each(Course.all), pilot.steer))?.stars == 3
}
