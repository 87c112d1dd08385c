import test_tabs { BrowserTab, css }
import ./visitor { arrive, settle, traced_swan }

with test_tabs

// This reads a line of cells that slants across the whole floor, and the brightest in some rows.
fn expect_light(tab: BrowserTab, traced: [u8]) {
  pixels_a_cell = tab.bounding_box(css("#light")).width / 900.0
  for row in 100..800 by 10 {
    brightest = List.filled_by(900, x => x).max_by(x => traced[(row * 900 + x) * 4]) else 0
    for column in [row, brightest] {
      (x, y) = ((F64(column) + 0.5) * pixels_a_cell, (F64(row) + 0.5) * pixels_a_cell)
      (shown, wanted) = (tab.color_at(css("#light"), x, y), traced[(row * 900 + column) * 4..])
      expect [shown.r, shown.g, shown.b, shown.a] == wanted[..4].map(byte => Int(byte))
    }
  }
}

test "the stage shows just the light that's traced, as the sun leaves noon and returns" {
  set_time_limit(2m)
  tab = arrive()
  at_noon = traced_swan(720)
  expect_light(tab, at_noon)
  tab.type("Time of day", "600")
  settle()
  expect_light(tab, traced_swan(600))
  tab.click("Back to noon")
  settle()
  expect_light(tab, at_noon)
}
