import ../rules/procession { Puff, PuffId }

fn ring_at(tick: Int) -> Ring { Ring { x: F64(tick), y: F64(tick), radius: 1.0, steam: 1.0 } }

test "a strand runs back to its puff's birth, and has drifted with the air" {
  var film = Film(Procession { tick: 0, player: ring_at(0), puffs: [] })
  for tick in 1..=9 {
    film.add(Procession {
      tick,
      player: ring_at(0),
      puffs: [Puff { id: PuffId { born: 1 }, ring: ring_at(tick) }],
    })
  }

  path = wake(film, 8.0, 50, past => past.ring_of(PuffId { born: 1 }))
  expect path.map(past => (past.x.round_to(2), past.y)) == [(8.0, 8.0), (6.06, 6.0), (3.15, 3.0)]
}
