// Which of a trial's threadings are leaps, and what each one scores.
import ./procession { Threading }

const most_points = 5

// `place` is where a leap comes in its chain, counting from 1.
pub data Leap { threading: Threading, place: Size }

pub fn Leap.points(self) -> Size { min(@place, most_points) }

pub fn points_of(leaps: [Leap]) -> Int { leaps.sum(leap => Int(leap.points())) }

pub fn longest_chain(leaps: [Leap]) -> Size { leaps.map(leap => leap.place).max() else 0 }

// If this threading swaps the roles of the last one with its puff, returns where that one is.
fn turn_before(threading: Threading, earlier: [Threading]) -> Size? {
  last = try earlier.find_last_where(other => other.puff == threading.puff)
  if earlier[last].role != threading.role { last } else { none }
}

pub fn is_leap(threading: Threading, earlier: [Threading]) -> Bool {
  turn_before(threading, earlier) is not none
}

// The threadings are in order, and `misses` has the tick of each missed gate.
pub fn leaps_among(threadings: [Threading], misses: [Int]) -> List<Leap> {
  // Each threading's place in its chain, which is 0 if it's no leap.
  var places = List<Size>(), leaps = List<Leap>()
  for i, threading in threadings {
    last = turn_before(threading, threadings[..i]) else {
      places.push(0)
      continue
    }

    // A miss comes after the leaps of its own tick.
    is_broken = misses.any(miss => threadings[last].tick <= miss < threading.tick)
    place: Size = if is_broken { 1 } else { places[last] + 1 }
    places.push(place)
    leaps.push(Leap { threading, place })
  }

  leaps
}
