// The figures that show a trial's points by the player's ring.
import ./leap { Leap }

// A figure shows for this many ticks.
pub const figure_ticks = 55

// It takes in the leaps of its first few ticks. That's long enough for a row to have cleared by the
// time its turn comes round again.
const gathering_ticks = 20

// `tick` is that of its first leap, and `row` is 0, 1 or 2.
pub data Figure { tick: Int, points: Int, row: Int }

fn gathered(leaps: [Leap]) -> List<Figure> {
  var figures = List<Figure>()
  for leap in leaps {
    tick = leap.threading.tick
    if figures.last() is some(last) and tick < last.tick + gathering_ticks {
      figures[figures.size - 1].points += leap.points()
    } else {
      figures.push(Figure { tick, points: leap.points(), row: figures.size % 3 })
    }
  }

  figures
}

pub fn figures_on(leaps: [Leap], tick: Int) -> List<Figure> {
  so_far = leaps.filter(leap => leap.threading.tick <= tick)
  gathered(so_far).filter(figure => tick < figure.tick + figure_ticks)
}
