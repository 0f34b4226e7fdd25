import ../rules/steering { Steering }

// What the first gate shows when the ring is 5 m short of it, and then 2 m past it.
fn aspects(steering: Steering) -> List<Aspect> {
  var run = Run(:primrose)
  while run.now.player.x < 52.0 { run.advance(steering) }

  [45.0, 52.0].map(x => {
    frame = run.film.frames.first_where(past => past.player.x >= x) else panic("it got there")
    gates_in_view(Camera(1000.0, 610.0, x, 0.3), run, frame)[0].1
  })
}

test "a gate turns green for a ring that's lined up, and red only once it has been missed" {
  expect aspects(Steering { widen: -1.0 }) == [:clear, :clear]
  expect aspects(Steering { widen: 1.0 }) == [:waiting, :missed]
}

test "each gate that has been passed shows its own verdict" {
  var run = Run(:primrose)
  while run.ending is none { run.advance(Steering { widen: 1.0 }) }

  shown = run.arrivals.map(arrival => {
    frame = run.film.frames[arrival.tick]
    gates_in_view(Camera(1000.0, 610.0, frame.player.x, 0.3), run, frame)[0].1
  })

  expect shown == [:missed, :clear, :missed, :missed]
}
