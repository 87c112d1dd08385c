import test_tabs { css }
import ./canvases { brightness_at }
import ./plane { point }
import ./visitor { arrive, draw, on_stage, stage }

with test_tabs

test "the page fits a phone either way up, and drawing lands where it should" {
  tab = arrive()
  (width, height) = each((340, 700), (700, 340))
  tab.resize(width, height)
  expect not tab.overflows_horizontally(css("html"))
  expect tab.bounding_box(css(stage)).height <= F64(height)
  draw(tab, [point(100, -100)])
  expect brightness_at(tab, point(100, -100)) > 200
}

test "the light lies exactly over the floor that's drawn on" {
  tab = arrive()
  (whole, floor) = (tab.bounding_box(css(stage)), tab.bounding_box(css("#light")))
  corner = on_stage(tab, [point(-500, -500)])[0]
  expect floor.x.is_near(whole.x + corner.x, 0.1) and floor.y.is_near(whole.y + corner.y, 0.1)
  expect floor.width.is_near(whole.width - 2.0 * corner.x, 0.1) and floor.height == floor.width
}
