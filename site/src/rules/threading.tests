const other = Outline { x: 0, y: 300, radius: 150 }

// What counts while a ring follows a path of (x, y, radius) past `other`.
fn counted(path: [(Int, Int, Int)]) -> List<Role> {
  var passage = Passage.spoiled, roles = List<Role>()
  for (x, y, radius) in path {
    place = place_of(Outline { x, y, radius }, other)
    if completed(passage, place) is some(role) { roles.push(role) }
    passage = next(passage, place)
  }

  roles
}

fn counted_along(xs: [Int], y: Int = 300, radius: Int = 60) -> List<Role> {
  counted(xs.map(x => (x, y, radius)))
}

test "a ring that goes right through counts once, however long it takes" {
  expect counted_along([-30, 0, 30]) == [:inner]
  expect counted_along([-30, -10, 10, -10, 10, 24, 25, 24, 25, 40]) == [:inner]
}

test "a wide ring that lets the other through counts too" {
  expect counted_along([30, 0, -30], radius: 200) == [:outer]
}

test "a ring that stops inside, backs out or starts inside doesn't count" {
  expect counted_along([-30, 0, 24]) == []
  expect counted_along([-30, 0, 20, 0, -30]) == []
  expect counted_along([0, 30]) == []
}

test "a ring may touch the edge of the hole, but not cross it" {
  expect counted_along([-30, 0, 30], y: each(234, 366)) == [:inner]
  expect counted_along([-30, 0, 30], y: each(233, 367, 600)) == []
}

test "clipping the rim for one tick spoils a threading" {
  expect counted([(-30, 300, 60), (-10, 300, 60), (0, 300, 127), (10, 300, 60), (30, 300, 60)])
    == []
}
