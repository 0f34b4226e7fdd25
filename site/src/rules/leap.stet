// Which of a trial's threadings are leaps, and what each one scores.
import ./procession { Threading }

const most_points = 5

// `place` is where a leap comes in its chain, counting from 1.
pub data Leap { threading: Threading, place: Size }

pub fn Leap.points(self) -> Size {
  claim result == if @place <= 5 { @place } else { 5 }

  min(@place, most_points)
}

pub fn points_of(leaps: [Leap]) -> Int {
  claim result == leaps.sum(leap => Int(min(leap.place, 5)))

  leaps.sum(leap => Int(leap.points()))
}

pub fn longest_chain(leaps: [Leap]) -> Size {
  claim every leap in leaps { leap.place <= result }
  claim if leaps.is_empty() {
    result == 0
  } else {
    any leap in leaps { leap.place == result }
  }

  leaps.map(leap => leap.place).max() else 0
}

// Whether `last` is where the last threading with this one's puff is, and had the other ring
// inside.
pub spec fn swaps_with(threading: Threading, earlier: [Threading], last: Int) -> Bool {
  0 <= last < earlier.size
    and earlier[last].puff == threading.puff
    and earlier[last].role != threading.role
    and every later in last + 1..earlier.size { earlier[later].puff != threading.puff }
}

// The place of the threading at `at` in its chain, or 0 if it's no leap.
spec fn place_in_chain(threadings: [Threading], misses: [Int], at: Int) -> Int {
  claim 0 <= result <= max(at, 0)
  decreases max(at, 0)

  threading = threadings.get(at) else return 0
  last = turn_before(threading, threadings[..at]) else return 0
  if every miss in misses { miss < threadings[last].tick or miss >= threading.tick } {
    place_in_chain(threadings, misses, last) + 1
  } else {
    1
  }
}

// Each leap among the first `count` threadings, once and in order, with its place in its chain.
pub spec fn chained(threadings: [Threading], misses: [Int], count: Int) -> [(Threading, Int)] {
  if not 0 < count <= threadings.size { return [] }
  earlier = chained(threadings, misses, count - 1)
  place = place_in_chain(threadings, misses, count - 1)
  if place > 0 { earlier + [(threadings[count - 1], place)] } else { earlier }
}

pub spec fn goes_on_from(later: [(Threading, Int)], earlier: [(Threading, Int)]) -> Bool {
  earlier.size <= later.size and later[..earlier.size] == earlier
}

pub spec fn listed(leaps: [Leap]) -> [(Threading, Int)] {
  leaps.map(leap => (leap.threading, Int(leap.place)))
}

// If this threading swaps the roles of the last one with its puff, returns where that one is.
fn turn_before(threading: Threading, earlier: [Threading]) -> Size? {
  claim every last: Int { (result == last) == swaps_with(threading, earlier, last) }

  last = try earlier.find_last_where(other => other.puff == threading.puff)
  if earlier[last].role != threading.role { last } else { none }
}

pub fn is_leap(threading: Threading, earlier: [Threading]) -> Bool {
  turn_before(threading, earlier) is not none
}

// The threadings are in order, and `misses` has the tick of each missed gate.
pub fn leaps_among(threadings: [Threading], misses: [Int]) -> List<Leap> {
  claim listed(result) == chained(threadings, misses, threadings.size)

  // Whatever the chains are, nothing scores but a threading that swapped the roles, and that once.
  claim every leap in result {
    leap.place >= 1 and any at in 0..threadings.size {
      threadings[at] == leap.threading and is_leap(leap.threading, threadings[..at])
    }
  }

  claim if threadings.all_distinct(one => (one.tick, one.puff)) {
    result.all_distinct(leap => leap.threading)
  }

  // Each threading's place in its chain, which is 0 if it's no leap.
  var places = List<Size>(), leaps = List<Leap>()
  for i, threading in threadings {
    invariant places.size == i
    invariant every at, place in places { place == place_in_chain(threadings, misses, at) }
    invariant every leap in leaps {
      leap.place >= 1 and any at in 0..i {
        threadings[at] == leap.threading and is_leap(leap.threading, threadings[..at])
      }
    }

    last = turn_before(threading, threadings[..i]) else {
      places.push(0)
      continue
    }

    // A miss comes after the leaps of its own tick.
    is_broken = misses.any(miss => threadings[last].tick <= miss < threading.tick)
    place: Size = if is_broken { 1 } else { places[last] + 1 }
    places.push(place)
    leaps.push(Leap { threading, place })
  }

  leaps
}

// Later threadings and misses leave each leap so far just as it was.
pub proof fn leaps_stand(
  threadings: [Threading],
  misses: [Int],
  more_threadings: [Threading],
  more_misses: [Int],
  count: Int,
) {
  require 0 <= count <= more_threadings.size and more_threadings.starts_with(threadings)
  require every miss: Int {
    misses.has(miss) == more_misses.has(miss) or every one in threadings { one.tick <= miss }
  }

  claim if count <= threadings.size {
    chained(more_threadings, more_misses, count) == chained(threadings, misses, count)
      and every at in 0..count {
        place_in_chain(more_threadings, more_misses, at) == place_in_chain(threadings, misses, at)
      }
  } else {
    goes_on_from(
      chained(more_threadings, more_misses, count),
      chained(threadings, misses, threadings.size),
    )
  }

  if count > 0 {
    leaps_stand(threadings, misses, more_threadings, more_misses, count - 1)
  }
}
