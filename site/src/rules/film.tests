import ./procession { PuffId }

fn ring_at(x: F64) -> Ring { Ring { x, y: x, radius: x, steam: 1.0 } }

test "between two ticks, each ring is on the way to its own next place" {
  fading = Puff { id: PuffId { born: -9 }, ring: ring_at(20.0) }
  var film = Film(Procession {
    tick: 0,
    player: ring_at(1.0),
    puffs: [fading, Puff { id: PuffId { born: -5 }, ring: ring_at(10.0) }],
  })

  film.add(Procession {
    tick: 1,
    player: ring_at(5.0),
    puffs: [Puff { id: PuffId { born: -5 }, ring: ring_at(18.0) }],
  })

  expect film.at(0.25).air() == [ring_at(2.0), ring_at(20.0), ring_at(12.0)]
  expect film.at(-3.0) == film.frames[0]
  expect film.at(each(1.0, 7.5)) == film.frames[1]
}
