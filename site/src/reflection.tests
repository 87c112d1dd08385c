fn toward(x: F64, y: F64) -> Direction { Direction.of(point(x, y)) else panic("no direction") }

test "light that falls on a slanted mirror turns a corner" {
  bounce = Bounce(point(5, 5), toward(0, 1), toward(1, -1))
  expect plane.distance(bounce.outgoing, point(1, 0)) < 1e-12
  expect bounce.angle_in().is_near(45.0, 1e-9) and bounce.angle_out().is_near(45.0, 1e-9)
}

test "light that meets a mirror squarely goes back the way it came" {
  expect Bounce(point(0, 0), toward(0, 1), toward(0, -1)).outgoing == point(0, -1)
}

test "the angles are measured from the normal, and not from the surface" {
  bounce = Bounce(point(0, 0), toward(1, 3.0.sqrt()), toward(0, -1))
  expect bounce.angle_in().is_near(30.0, 1e-9) and bounce.angle_out().is_near(30.0, 1e-9)
}
