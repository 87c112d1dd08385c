import ./plane { Direction, point }
import ./reflection { Bounce }
import ./sun

// This works out each ray from the mirror's shape alone, as the sun would.
test "noon light off any mirror of the family grazes the arc" {
  end = plane.rotated(point(120, 0), F64(each(-170, -135, -90, -45, -10)).to_radians())
  arc = Arc.between(point(0, 0), end, 0.3, 0.5, each(true, false))
  family = Family(arc, 200)
  (least, _) = family.slacks(50)
  mirror = family.mirror(least + each(0.0, 150.0))
  for i in 0..200 {
    normal = Direction.of((mirror[i + 1] - mirror[i]).perpendicular()) else panic("no facet")
    bounce = Bounce(mirror[i].mix(mirror[i + 1], 0.5), sun.light_direction(sun.noon), normal)
    fraction = (F64(i) + 0.5) / 200.0
    to_arc = arc.at(fraction) - bounce.at
    expect to_arc.dot(bounce.outgoing) >= 49.99
    expect to_arc.cross(bounce.outgoing).abs() < 0.05
    expect arc.tangent(fraction).cross(bounce.outgoing).abs() < 1e-3
  }
}

// It's been known since Diocles that the mirror which gathers sunlight at one point is a parabola.
test "the mirror for a speck is a parabola round it" {
  speck = Arc { start: point(0.001, 0.002), control: point(0, 0), end: point(0.001, -0.002) }
  for place in Family(speck, 20).mirror(400) {
    expect place.y.is_near(200.0 - place.x * place.x / 800.0, 0.01)
  }
}

test "the slacks run from a mirror that's just clear of the arc to one at the wall" {
  arc = Arc.between(point(0, 50), point(0, -50), 0.3, 0.3, true)
  family = Family(arc, 24)
  (least, most) = family.slacks(50)
  throws = List.filled_by(25, i => distance(family.mirror(least)[i], arc.at(F64(i) / 24.0)))
  expect (throws.min() else 0.0).is_near(50.0, 1e-6)
  expect (family.mirror(most).map(place => place.length()).max() else 0.0).is_near(496.0, 0.5)
}

test "there's no slack for an arc whose light would have to come through the wall" {
  (least, most) = Family(Arc.between(point(0, 470), point(0, 380), 0.1, 0.1, true), 24).slacks(50)
  expect least > most
}
