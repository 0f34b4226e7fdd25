import ../rules/flying { flown, tighten, widen }
import ../rules/steering { Steering }

// What the first gate shows when the ring is 5 m short of it, and then 2 m past it.
fn aspects(steer: fn(Run) -> Steering) -> List<Aspect> {
  run = flown(:race, :primrose, steer, until: so_far => so_far.now.player.x >= 52.0)
  [45.0, 52.0].map(x => {
    frame = run.film.frames.first_where(past => past.player.x >= x) else panic("it got there")
    gates_in_view(Camera(1000.0, 610.0, x, 0.3), run, frame)[0].1
  })
}

test "a gate turns green for a ring that's lined up, and red only once it has been missed" {
  expect aspects(tighten) == [:clear, :clear]
  expect aspects(widen) == [:waiting, :missed]
}

test "each gate that has been passed shows its own verdict" {
  run = flown(:race, :primrose, widen)
  shown = run.arrivals.map(arrival => {
    frame = run.film.frames[arrival.tick]
    gates_in_view(Camera(1000.0, 610.0, frame.player.x, 0.3), run, frame)[0].1
  })

  expect shown == [:missed, :clear, :missed, :missed]
}
