import test_tabs
import ./canvases { brightness_at }
import ./plane { point }
import ./visitor { arcs_and_mirrors, arcs_mirrors_and_rays, arrive, draw }

with test_tabs

test "an S gets a mirror for each bend, and a tap gets one more" {
  tab = arrive()
  draw(tab, List.filled_by(21, i => point(F64(i) * 13.0, 12.0 * (F64(i) * 0.314).sin())))
  expect arcs_and_mirrors(tab) == ["2", "2"]
  draw(tab, [point(-100, -100)])
  expect arcs_and_mirrors(tab) == ["3", "3"] and brightness_at(tab, point(-100, -100)) > 220
}

// A dot turns through 73.7°, so its mirror has 120 + 463 facets.
test "the rays are counted" {
  tab = arrive()
  draw(tab, [point(0, 0)])
  draw(tab, [point(90, 0)])
  expect arcs_mirrors_and_rays(tab) == ["2", "2", "1,166"]
}
