import ./procession { PuffId }
import ./threading { Role }

const a = PuffId { born: -70 }
const b = PuffId { born: 330 }

// These come ten ticks apart, from tick 10.
fn in_turn(turns: [(PuffId, Role)]) -> List<Threading> {
  List.filled_by(turns.size, i => Threading {
    tick: 10 * (i + 1),
    puff: turns[i].0,
    role: turns[i].1,
  })
}

fn swaps_with_one_puff(count: Size) -> List<Threading> {
  in_turn(List.filled_by(count + 1, i => (a, if i % 2 == 0 { Role.inner } else { Role.outer })))
}

// What each threading scores.
fn scores(threadings: [Threading], misses: [Int]) -> List<Int> {
  leaps = leaps_among(threadings, misses)
  threadings.map(threading => points_of(leaps.filter(leap => leap.threading == threading)))
}

test "each puff has its own chain, which a threading that's no leap ends" {
  threadings = in_turn([
    (a, :inner),
    (b, :inner),
    (a, :outer),
    (b, :outer),
    (a, :inner),
    (a, :inner),
    (a, :outer),
  ])
  expect scores(threadings, []) == [0, 0, 1, 1, 2, 0, 1]

  leaps = leaps_among(threadings, [])
  expect (points_of(leaps), leaps.size, longest_chain(leaps)) == (5, 4, 2)
}

test "a chain's leaps score up to five points each, and the chain goes on growing" {
  expect scores(swaps_with_one_puff(7), []) == [0, 1, 2, 3, 4, 5, 5, 5]
  expect longest_chain(leaps_among(swaps_with_one_puff(7), [])) == 7
}

// The chain's fourth leap is on tick 50.
test "a miss ends a chain after the leaps of its tick, and forgets no turns" {
  expect scores(swaps_with_one_puff(5), [50]) == [0, 1, 2, 3, 4, 1]
  expect scores(swaps_with_one_puff(5), [49]) == [0, 1, 2, 3, 1, 2]
  expect scores(swaps_with_one_puff(5), []) == [0, 1, 2, 3, 4, 5]
}

test "the first threading with a puff is no leap, whichever ring is inside" {
  leaps = leaps_among(in_turn([(a, each(Role.all)), (b, each(Role.all))]), [])
  expect (points_of(leaps), leaps.size, longest_chain(leaps)) == (0, 0, 0)
}

// What happens on one tick: the player's role with each of three puffs, and perhaps a miss.
data Happening { roles: (Role?, Role?, Role?), miss_roll: u8 }

test "leaps score as they would for someone who kept count tick by tick" (ticks: List<Happening>) {
  var threadings = List<Threading>(), misses = List<Int>(), expected = List<Int>()
  var last_roles = Map<Int, Role>(), chains = Map<Int, Int>(), longest = 0
  for tick, happening in ticks {
    for puff, played in [happening.roles.0, happening.roles.1, happening.roles.2] {
      role = played else continue
      threadings.push(Threading { tick, puff: PuffId { born: puff }, role })
      has_swapped = last_roles.get(puff) is some(last) and last != role
      chain = if has_swapped { (chains.get(puff) else 0) + 1 } else { 0 }
      expected.push([0, 1, 2, 3, 4].get(chain) else 5)
      longest = max(longest, chain)
      chains[puff] = chain
      last_roles[puff] = role
    }

    if happening.miss_roll % 8 == 1 {
      misses.push(tick)
      chains = Map()
    }
  }

  expect scores(threadings, misses) == expected
  expect longest_chain(leaps_among(threadings, misses)) == longest
}
