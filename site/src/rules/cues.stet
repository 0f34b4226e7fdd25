// What there is to hear on each tick of a run, whether it's being flown or replayed.
import ./course { is_puff_due }
import ./run { Run }

const ticks_per_chuff = 20

// Threadings that come within this many ticks make a streak, whose notes climb.
const streak_ticks = 300

pub type Cue =
  | count
  | chuff
  | puff
  | threading(streak: Int)
  | leap(points: Size)
  | cleared
  | missed
  | whistle
  | sigh

pub fn cues_on(run: Run, tick: Int) -> List<Cue> {
  var cues = List<Cue>()
  if tick == 0 { cues.push(:whistle) }
  if tick % ticks_per_chuff == 0 { cues.push(:chuff) }
  if is_puff_due(tick) { cues.push(:puff) }
  if run.spare_tick == tick { cues.push(:puff) }

  // A leap has its own sound, in place of a threading's.
  leaps = run.leaps().filter(leap => leap.threading.tick == tick)
  for leap in leaps { cues.push(:leap(leap.points())) }
  if run.threadings.count(threading => threading.tick == tick) > leaps.size {
    cues.push(
      :threading(run.threadings.count(earlier => tick - streak_ticks <= earlier.tick < tick))
    )
  }

  for arrival in run.arrivals {
    if arrival.tick == tick {
      cues.push(if arrival.verdict() == :cleared { :cleared } else { :missed })
    }
  }

  if run.ending is some(ending) and ending.tick == tick {
    cues.push(if ending.outcome == :faded { :sigh } else { :whistle })
  }

  cues
}
