test "the player's ring and a puff can change places without changing how they move" {
  small = Ring { x: 0.0, y: 3.2, radius: 0.8, steam: 1.0 }
  large = Ring { x: 2.0, y: 3.6, radius: 1.7, steam: 0.5 }
  var one = Procession { tick: 0, player: small, puffs: [Puff { born: 0, ring: large }] }
  var other = Procession { tick: 0, player: large, puffs: [Puff { born: 0, ring: small }] }
  for _ in 0..300 {
    one.drift()
    other.drift()
    expect one.player.x.is_near(other.puffs[0].ring.x, 1e-9)
    expect one.player.y.is_near(other.puffs[0].ring.y, 1e-9)
    expect one.puffs[0].ring.radius.is_near(other.player.radius, 1e-9)
  }
}

test "a race starts with a line of puffs between the player and the engine" {
  course = each(Course.all)
  start = Procession.at_start(course)
  expect start.tick == 0 and start.puffs.size >= 3
  expect start.puffs.all(puff => 3.0 < puff.ring.x <= course.chimney_x(0.0))
}
