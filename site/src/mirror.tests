import ./plane { point }

test "a mirror is silvered on the side that faces the noon sun, whichever way its line runs" {
  way = each(1.0, -1.0)
  [facet] =
    Mirror([point(-10.0 * way, 50), point(10.0 * way, 50)], 1).facets[..] else panic("no facet")
  expect facet.normal.vector() == point(0, -1) and facet.middle() == point(0, 50)
}

test "the facets share the noon light equally, and a facet catches none from behind" {
  facets = Mirror([point(0, 0), point(30, 0), point(31, -1)], 6).facets
  expect facets.all(facet => facet.light_caught(sun.light_direction(sun.noon)).is_near(3.0, 1e-9))
  expect facets[0].light_caught(sun.light_direction(16 * 60)).is_near(1.5, 1e-9)
  expect facets[1].light_caught(sun.light_direction(sun.dusk)) == 0.0
}

expect Mirror([point(0, 400), point(100, 480)], 1).fits
expect not Mirror([point(0, 400), point(100, 495), point(200, 400)], 1).fits

test "a facet that's almost edge on to the sun still catches its share" {
  facets = Mirror([point(0, 0), point(30, 0), point(32, -100)], 6).facets
  expect facets[1].light_caught(sun.light_direction(sun.noon)).is_near(3.0, 1e-9)
}

// The claim about `fits` trusts `vault.holds` to say where the wall is.
test "a mirror fits up to 500 units from the middle in every direction, and no further" {
  way = plane.rotated(point(1, 0), F64(each(0..24)) * 0.27)
  expect Mirror([point(0, 0), way * 499.999], 1).fits
  expect not Mirror([point(0, 0), way * 500.001], 1).fits
}
