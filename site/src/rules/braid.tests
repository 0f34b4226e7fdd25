import ./flying { flown, tighten }
import ./procession { Puff }

fn ring_at(x: F64, radius: F64) -> Ring { Ring { x, y: 3.0, radius, steam: 0.5 } }

// Two old puffs stand at 10 m and 20 m.
fn frame(tick: Int, player_x: F64) -> Procession {
  puffs = [
    Puff { id: PuffId { born: -200 }, ring: ring_at(10.0, 1.5) },
    Puff { id: PuffId { born: -100 }, ring: ring_at(20.0, 1.5) },
  ]
  Procession { tick, player: ring_at(player_x, 0.5), puffs }
}

test "two strands cross where one ring overtakes the other, and the rest run straight" {
  var film = Film(frame(0, 5.0))
  for tick in 1..=8 { film.add(frame(tick, 5.0 + 1.25 * F64(tick))) }

  braid = Braid.of(film)
  expect braid.player == [(0, 2.0), (4, 1.5), (8, 1.0)]
  expect braid.puffs.values()[0] == [(0, 1.0), (4, 1.5), (8, 2.0)]
  expect braid.puffs.values()[1] == [(0, 0.0), (4, 0.0), (8, 0.0)]
  expect braid.last_rank() == 2.0
}

test "the spare puff has its own strand, though the engine puffs on the same tick" {
  braid = Braid.of(flown(:trial, :primrose, tighten, calls: [500]).film)
  for is_spare in [false, true] {
    strand = braid.puffs.get(PuffId { born: 500, is_spare }) else panic("each has a strand")
    expect strand[..3].map(point => point.0) == [500, 504, 508]
  }
}
