// What there is to hear on each tick of a race, whether it's being flown or replayed.
import ./course { is_puff_due }
import ./race { Race }

const ticks_per_chuff = 20

// Threadings that come within this many ticks make a run, whose notes climb.
const run_ticks = 300

pub type Cue =
  | count
  | chuff
  | puff
  | threading(run: Int)
  | leap(points: Size)
  | cleared
  | missed
  | whistle
  | sigh

pub fn cues_on(race: Race, tick: Int) -> List<Cue> {
  var cues = List<Cue>()
  if tick == 0 { cues.push(:whistle) }
  if tick % ticks_per_chuff == 0 { cues.push(:chuff) }
  if is_puff_due(tick) { cues.push(:puff) }
  if race.spare_tick == tick { cues.push(:puff) }

  // A leap has its own sound, in place of a threading's.
  leaps = race.leaps().filter(leap => leap.threading.tick == tick)
  for leap in leaps { cues.push(:leap(leap.points())) }
  if race.threadings.count(threading => threading.tick == tick) > leaps.size {
    cues.push(:threading(race.threadings.count(earlier => tick - run_ticks <= earlier.tick < tick)))
  }

  for arrival in race.arrivals {
    if arrival.tick == tick {
      cues.push(if arrival.verdict() == :cleared { :cleared } else { :missed })
    }
  }

  if race.ending is some(ending) and ending.tick == tick {
    cues.push(if ending.outcome == :faded { :sigh } else { :whistle })
  }

  cues
}
