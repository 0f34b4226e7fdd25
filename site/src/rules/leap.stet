// Which of a trial's threadings are leaps, and what each one scores.
import ./procession { Threading }

const most_points = 5

// `link` is which link of its chain a leap is, counting from 1.
pub data Leap { threading: Threading, link: Size }

pub fn Leap.points(self) -> Size {
  claim result == if @link <= 5 { @link } else { 5 }

  min(@link, most_points)
}

pub fn points_of(leaps: [Leap]) -> Int {
  claim result == leaps.sum(leap => Int(min(leap.link, 5)))

  leaps.sum(leap => Int(leap.points()))
}

pub fn longest_chain(leaps: [Leap]) -> Size {
  claim every leap in leaps { leap.link <= result }
  claim if leaps.is_empty() {
    result == 0
  } else {
    any leap in leaps { leap.link == result }
  }

  leaps.map(leap => leap.link).max() else 0
}

// Whether `last` is where the last threading with this one's puff is, and had the other ring
// inside.
pub spec fn swaps_with(threading: Threading, earlier: [Threading], last: Int) -> Bool {
  0 <= last < earlier.size
    and earlier[last].puff == threading.puff
    and earlier[last].role != threading.role
    and every later in last + 1..earlier.size { earlier[later].puff != threading.puff }
}

// Which link of its chain the threading at `at` is, or 0 if it's no leap.
spec fn link_in_chain(threadings: [Threading], misses: [Int], at: Int) -> Int {
  claim 0 <= result <= max(at, 0)
  decreases max(at, 0)

  threading = threadings.get(at) else return 0
  last = turn_before(threading, threadings[..at]) else return 0
  if every miss in misses { miss < threadings[last].tick or miss >= threading.tick } {
    link_in_chain(threadings, misses, last) + 1
  } else {
    1
  }
}

// Each leap among the first `count` threadings, once and in order, with its link in its chain.
pub spec fn leaps_with_links(
  threadings: [Threading],
  misses: [Int],
  count: Int,
) -> [(Threading, Int)] {
  if not 0 < count <= threadings.size { return [] }
  earlier = leaps_with_links(threadings, misses, count - 1)
  link = link_in_chain(threadings, misses, count - 1)
  if link > 0 { earlier + [(threadings[count - 1], link)] } else { earlier }
}

pub spec fn goes_on_from(later: [(Threading, Int)], earlier: [(Threading, Int)]) -> Bool {
  earlier.size <= later.size and later[..earlier.size] == earlier
}

pub spec fn listed(leaps: [Leap]) -> [(Threading, Int)] {
  leaps.map(leap => (leap.threading, Int(leap.link)))
}

// If this threading swaps the roles of the last one with its puff, returns where that one is.
fn turn_before(threading: Threading, earlier: [Threading]) -> Size? {
  claim every last: Int { (result == last) == swaps_with(threading, earlier, last) }

  last = try earlier.find_last_where(other => other.puff == threading.puff)
  if earlier[last].role != threading.role { last } else { none }
}

pub fn is_leap(threading: Threading, earlier: [Threading]) -> Bool {
  turn_before(threading, earlier) is not none
}

// The threadings are in order, and `misses` has the tick of each missed gate.
pub fn leaps_among(threadings: [Threading], misses: [Int]) -> List<Leap> {
  claim listed(result) == leaps_with_links(threadings, misses, threadings.size)

  // Whatever the chains are, nothing scores but a threading that swapped the roles, and that once.
  claim every leap in result {
    leap.link >= 1 and any at in 0..threadings.size {
      threadings[at] == leap.threading and is_leap(leap.threading, threadings[..at])
    }
  }

  claim if threadings.all_distinct(one => (one.tick, one.puff)) {
    result.all_distinct(leap => leap.threading)
  }

  // Each threading's link in its chain, which is 0 if it's no leap.
  var links = List<Size>(), leaps = List<Leap>()
  for i, threading in threadings {
    invariant links.size == i
    invariant every at, link in links { link == link_in_chain(threadings, misses, at) }
    invariant every leap in leaps {
      leap.link >= 1 and any at in 0..i {
        threadings[at] == leap.threading and is_leap(leap.threading, threadings[..at])
      }
    }

    last = turn_before(threading, threadings[..i]) else {
      links.push(0)
      continue
    }

    // A miss comes after the leaps of its own tick.
    is_broken = misses.any(miss => threadings[last].tick <= miss < threading.tick)
    link: Size = if is_broken { 1 } else { links[last] + 1 }
    links.push(link)
    leaps.push(Leap { threading, link })
  }

  leaps
}

// Later threadings and misses leave each leap so far just as it was.
pub proof fn leaps_stand(
  threadings: [Threading],
  misses: [Int],
  more_threadings: [Threading],
  more_misses: [Int],
  count: Int,
) {
  require 0 <= count <= more_threadings.size and more_threadings.starts_with(threadings)
  require every miss: Int {
    misses.has(miss) == more_misses.has(miss) or every one in threadings { one.tick <= miss }
  }

  claim if count <= threadings.size {
    leaps_with_links(more_threadings, more_misses, count)
        == leaps_with_links(threadings, misses, count)
      and every at in 0..count {
        link_in_chain(more_threadings, more_misses, at) == link_in_chain(threadings, misses, at)
      }
  } else {
    goes_on_from(
      leaps_with_links(more_threadings, more_misses, count),
      leaps_with_links(threadings, misses, threadings.size),
    )
  }

  if count > 0 {
    leaps_stand(threadings, misses, more_threadings, more_misses, count - 1)
  }
}
