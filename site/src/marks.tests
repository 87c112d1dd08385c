import test_tabs { BrowserTab }
import ./plane { point }
import ./visitor {
  along_wall, arrive, draw, is_warning, mark_at, on_badge, settle, smile, smile_middle,
}

with test_tabs

fn expect_only_misfit_marked(tab: BrowserTab) {
  settle()
  expect is_warning(mark_at(tab, on_badge))
  expect not is_warning(mark_at(tab, smile_middle + point(0, 6)))
}

test "an arc whose mirror can't fit stays marked, whatever else is shown" {
  tab = arrive()
  draw(tab, smile)
  draw(tab, along_wall)
  expect_only_misfit_marked(tab)
  for switch in ["Show mirrors", "Follow one ray", "Show mirrors"] {
    tab.click(switch)
    expect_only_misfit_marked(tab)
  }

  tab.type("Time of day", "900")
  expect_only_misfit_marked(tab)
}

test "the mark goes with Undo, and comes back with Redo and after a reload" {
  tab = arrive()
  draw(tab, smile)
  draw(tab, along_wall)
  tab.click("Undo")
  expect mark_at(tab, on_badge).a == 0
  tab.click("Redo")
  expect_only_misfit_marked(tab)
  tab.reload()
  expect_only_misfit_marked(tab)
}
