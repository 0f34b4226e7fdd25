// A drag can ask for far more than a key does.
test "no steering moves a ring faster than a held key" {
  ring = Ring { x: 0.0, y: 3.5, radius: 1.0, steam: 1.0 }
  (sign, force) = (each(-1.0, 1.0), each(1.0, 1.1, 50.0))
  steered = Steering { widen: sign * force, climb: sign * force }.applied_to(ring)
  expect steered.radius.is_near(1.0 + sign * 1.9 / 60.0, 1e-9)
  expect steered.y.is_near(3.5 + sign * 2.8 / 60.0, 1e-9)
}
