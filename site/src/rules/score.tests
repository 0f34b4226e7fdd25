import ./flying { flown, has_ended, seesaw }
import ./pilot

test "more stars beat a faster time, and a tie beats nothing" {
  best = Score { stars: 2, ticks: 1800 }
  expect each(Score { stars: 3, ticks: 2500 }, Score { stars: 2, ticks: 1799 }).beats(best)
  expect not each(Score { stars: 1, ticks: 100 }, best).beats(best)
}

// These names are in players' browsers, so a tunnel that's renamed would lose its record.
test "a run is saved under its own tunnel's name" {
  (course, name) = each(
    (Course.primrose, "primrose"),
    (Course.kilsby, "kilsby"),
    (Course.severn, "severn"),
    (Course.woodhead, "woodhead"),
  )
  run = flown(:race, course, pilot.steer, until: has_ended)
  var bests = Bests {}
  expect bests.enter(run)
  expect not bests.enter(run)
  expect bests.scores.size == 1
    and bests.scores.get(name) == Score { stars: 3, ticks: run.now.tick }
}

test "a trial that earns stars sets no record for the race" {
  run = flown(:trial, :severn, seesaw)
  var bests = Bests {}
  expect stars_of(run) == 2
  expect not bests.enter(run)
  expect bests == Bests {}
}
