import ./course { Course }
import ./flying { flown, seesaw }
import ./pilot
import ./procession { PuffId, Threading }

fn points_shown(leaps: [Leap], tick: Int) -> List<Int> {
  figures_on(leaps, tick).map(figure => figure.points)
}

fn leap_on(tick: Int, link: Size) -> Leap {
  Leap { threading: Threading { tick, puff: PuffId { born: 0 }, role: :inner }, link }
}

test "leaps that come one at a time each have their own figure" {
  leaps = flown(:trial, :primrose, seesaw).leaps()
  expect [233, 234, 292, 350, 410, 472, 533, 587, 588].map(tick => points_shown(leaps, tick))
    == [[], [1], [2], [3], [4], [5], [5], [5], []]
}

test "a figure adds up the leaps of its first twenty ticks, each as it comes" {
  leaps = [leap_on(100, 1), leap_on(100, 2), leap_on(119, 9), leap_on(120, 4)]
  expect [99, 100, 118, 119, 120, 155].map(tick => points_shown(leaps, tick))
    == [[], [3], [3], [8], [8, 4], [4]]
}

test "the pilot's ten quick leaps in Primrose Hill make three figures" {
  leaps = flown(:trial, :primrose, pilot.steer).leaps()
  expect leaps.count(leap => 1311 <= leap.threading.tick <= 1364) == 10
  expect points_shown(leaps, 1364) == [5 + 5 + 3, 5 + 5 + 5 + 5, 4]
}

test "however quickly the pilot leaps, no two figures are in one row" {
  run = flown(:trial, each(Course.all), pilot.steer)
  leaps = run.leaps()
  for tick in 0..=run.now.tick {
    rows = figures_on(leaps, tick).map(figure => figure.row)
    expect Set.of(rows).size == rows.size
  }
}
