import ./ring { Sample }

test "the player's ring and a puff can change places without changing how they move" {
  small = Ring { x: 0.0, y: 3.2, radius: 0.8, steam: 1.0 }
  large = Ring { x: 2.0, y: 3.6, radius: 1.7, steam: 0.5 }
  var one = Procession {
    tick: 0,
    player: small,
    puffs: [Puff { id: PuffId { born: 0 }, ring: large }],
  }

  var other = Procession {
    tick: 0,
    player: large,
    puffs: [Puff { id: PuffId { born: 0 }, ring: small }],
  }

  for _ in 0..300 {
    one.drift()
    other.drift()
    expect one.player.x.is_near(other.puffs[0].ring.x, 1e-9)
    expect one.player.y.is_near(other.puffs[0].ring.y, 1e-9)
    expect one.puffs[0].ring.radius.is_near(other.player.radius, 1e-9)
  }
}

fn drifted(rings: [Ring]) -> List<Ring> {
  puffs = rings[1..].map(ring => Puff { id: PuffId { born: 0 }, ring })
  var procession = Procession { tick: 0, player: rings[0], puffs }
  procession.drift()
  procession.air()
}

// The pulls are added up in another order, so the last digits may differ.
test "in a crowd of rings, it makes no difference which is the player's" (
  first: Sample,
  second: Sample,
  more: List<Sample>,
) {
  rings = ([first, second] + more).map(sample => sample.ring())
  expected = drifted(rings)
  for chosen in 1..rings.size {
    var swapped = copy rings
    swapped.swap(0, chosen)
    var moved = drifted(swapped)
    moved.swap(0, chosen)
    for i, ring in moved {
      expect ring.x.is_near(expected[i].x, 1e-9) and ring.y.is_near(expected[i].y, 1e-9)
      expect ring.radius.is_near(expected[i].radius, 1e-9) and ring.steam == expected[i].steam
    }
  }
}

test "a run starts with a line of puffs between the player and the engine" {
  course = each(Course.all)
  start = Procession.at_start(course)
  expect start.tick == 0 and start.puffs.size >= 3
  expect start.puffs.all(puff => 3.0 < puff.ring.x <= course.chimney_x(0.0))
}
