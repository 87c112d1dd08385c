import test_tabs { BrowserTab, css, open_blank_tab }
import ./canvases { brightness_at, expect_cells }
import ./examples { Example }
import ./plane { point }
import ./tracery
import ./tracing { traced_example }
import ./visitor { arcs_and_mirrors, arrive, drag, draw, settle, smile, smile_middle }

with test_tabs

// This reads a line of cells that slants across the whole floor, and the brightest in some rows.
fn expect_light(tab: BrowserTab, traced: [u8], size: Int = 900) {
  var cells = List<(Int, Int)>()
  for row in size / 9..size * 8 / 9 by 10 {
    brightest = List.filled_by(size, x => x).max_by(x => traced[(row * size + x) * 4]) else 0
    cells.extend([(row, row), (brightest, row)])
  }

  expect_cells(tab, :light, cells, traced, size)
}

test "the stage shows just the light that's traced, as the sun leaves noon and returns" {
  set_time_limit(2m)
  tab = arrive()
  at_noon = traced_example(:swan, 720)
  expect_light(tab, at_noon)
  tab.type("Time of day", "600")
  settle()
  expect_light(tab, traced_example(:swan, 600))
  tab.click("Back to noon")
  settle()
  expect_light(tab, at_noon)
}

test "the draft that's shown while the sun moves has the whole drawing at noon" {
  tab = arrive()
  drag(tab, [point(278, -481.5), point(0, -556)])
  for arc in Example.swan.strokes().flat_map(tracery.arcs_of) {
    for place in arc.points(4)[1..4] { expect brightness_at(tab, place) > 150 }
  }

  // A draft has about 3,000 rays, which is one in four of the swan's.
  expect_light(tab, traced_example(:swan, 720, size: 500, stride: 4), size: 500)
}

test "a visitor who wants less motion still gets the light, and the sun's return" {
  tab = open_blank_tab()
  tab.set_reduced_motion(true)
  tab.visit("/")
  tab.type("Time of day", "900")
  draw(tab, smile)
  expect tab.value("Time of day") == "720" and brightness_at(tab, smile_middle) > 220
}

test "the stage and its draft show just the traced light of a crisp drawing" {
  set_time_limit(2m)
  tab = arrive()
  tab.click("Hello")
  settle()
  expect arcs_and_mirrors(tab) == ["24", "24"] and tab.texts(css(".misfits")).join("") == ""
  expect_light(tab, traced_example(:hello, 720))
  tab.type("Time of day", "750")
  settle()
  expect_light(tab, traced_example(:hello, 750))

  // A draft has one in two of its rays.
  drag(tab, [point(278, -481.5), point(0, -556)])
  expect_light(tab, traced_example(:hello, 720, size: 500, stride: 2), size: 500)
}
