import test_tabs { BrowserTab, css }
import ./canvases { brightness_at, color_on, is_warning }
import ./plane { point }
import ./stroke { Stroke }
import ./tracery
import ./visitor {
  along_wall, arcs_and_mirrors, arcs_mirrors_and_rays, arrive, draw, on_badge, settle, smile,
  smile_middle,
}

with test_tabs

fn expect_only_misfit_marked(tab: BrowserTab) {
  settle()
  expect is_warning(color_on(tab, :marks, on_badge))
  expect not is_warning(color_on(tab, :marks, smile_middle + point(0, 6)))
}

test "an arc whose mirror can't fit stays marked, whatever else is shown" {
  tab = arrive()
  draw(tab, smile)
  draw(tab, along_wall)
  expect_only_misfit_marked(tab)
  for switch in ["Show mirrors", "Follow one ray", "Show mirrors"] {
    tab.click(switch)
    expect_only_misfit_marked(tab)
  }

  tab.type("Time of day", "900")
  expect_only_misfit_marked(tab)
}

test "the mark goes with Undo, and comes back with Redo and after a reload" {
  tab = arrive()
  draw(tab, smile)
  draw(tab, along_wall)
  tab.click("Undo")
  expect color_on(tab, :marks, on_badge).a == 0
  tab.click("Redo")
  expect_only_misfit_marked(tab)
  tab.reload()
  expect_only_misfit_marked(tab)
}

test "every arc that has no room is dashed and counted" {
  tab = arrive()
  strokes = [along_wall, along_wall.map(place => plane.rotated(place, 0.3))]
  for places in strokes { draw(tab, places) }
  expect arcs_and_mirrors(tab) == ["2", "0"]
    and tab.has_text(css(".misfits"), "for 2 marked arcs won’t fit")
  for places in strokes {
    // The dashes are thin, so few pixels are wholly red. These points stop short of the badge.
    colors = tracery.arcs_of(Stroke.through(places))[0]
      .points(100)[..30]
      .map(at => color_on(tab, :marks, at))
    expect colors.any(color => color.r > 240 and color.g < 130 and color.a > 200)
  }
}

test "an arc whose mirror can't fit is marked, and stays dark" {
  tab = arrive()
  draw(tab, along_wall)
  expect arcs_mirrors_and_rays(tab) == ["1", "0", "0"]
  expect tab.has_text(css(".misfits"), "for 1 marked arc won’t fit")
  mark = color_on(tab, :marks, on_badge)
  expect mark.r > 240 and mark.g < 130 and brightness_at(tab, point(0, -490)) == 0

  draw(tab, smile)
  expect arcs_and_mirrors(tab) == ["2", "1"]
    and tab.has_text(css(".misfits"), "for 1 marked arc won’t fit")
}
