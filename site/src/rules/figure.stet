// The figures that show a trial's points by the player's ring.
import ./leap { Leap, points_of }

// A figure shows for this many ticks.
pub const figure_ticks = 55

// It takes in the leaps of its first few ticks. That's long enough for a row to have cleared by the
// time its turn comes round again.
const gathering_ticks = 20

// `tick` is that of its first leap, and `row` is 0, 1 or 2.
pub data Figure { tick: Int, points: Int, row: Int }

fn gathered(leaps: [Leap]) -> List<Figure> {
  // No point is left out, or shown twice.
  claim result.sum(figure => figure.points) == points_of(leaps)

  // The figures take turns at the rows, and none comes hard on another's heels.
  claim every later, figure in result {
    figure.row == later % 3 and every earlier in 0..later {
      figure.tick - result[earlier].tick >= gathering_ticks * (later - earlier)
    }
  }

  claim every figure in result {
    any leap in leaps { leap.threading.tick == figure.tick }
  }

  var figures = List<Figure>()
  for leap in leaps {
    tick = leap.threading.tick
    if figures.last() is some(last) and tick < last.tick + gathering_ticks {
      figures[figures.size - 1].points += leap.points()
    } else {
      figures.push(Figure { tick, points: leap.points(), row: figures.size % 3 })
    }
  }

  figures
}

pub fn figures_on(leaps: [Leap], tick: Int) -> List<Figure> {
  // Each figure that's showing has a row to itself.
  claim result.all_distinct(figure => figure.row)
  claim every figure in result { 0 <= figure.row < 3 }

  so_far = leaps.filter(leap => leap.threading.tick <= tick)
  gathered(so_far).filter(figure => tick < figure.tick + figure_ticks)
}
