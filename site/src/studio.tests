// The opening swan, Undo, and the going up of mirrors.
import test_tabs { css, wait }
import ./canvases { brightness_at }
import ./plane { point }
import ./visitor {
  arcs, arcs_and_mirrors, arrive, drag, draw, hour, invitation, let_go, level, settle, smile,
  smile_middle, stage,
}

with test_tabs

const swan_belly = point(10, 198)

test "the page opens on a lit swan, which makes way for the first stroke" {
  tab = arrive()
  expect brightness_at(tab, swan_belly) > 220 and brightness_at(tab, smile_middle) < 120
  expect tab.is_visible(invitation)

  draw(tab, smile)
  expect brightness_at(tab, swan_belly) < 40 and brightness_at(tab, smile_middle) > 220
  expect brightness_at(tab, smile_middle - point(0, 30)) == 0
  expect arcs_and_mirrors(tab) == ["1", "1"] and not tab.is_visible(invitation)
}

test "the swan stays away if the first stroke is dropped, and Undo makes it the visitor's own" {
  tab = arrive()
  tab.type("Time of day", "540")
  drag(tab, [point(0, 0), point(90, 0)])
  tab.press("escape")
  let_go(tab)
  settle()
  expect arcs(tab) == "0" and hour(tab) == "12:00"
  tab.click("Undo")
  expect arcs(tab) == "29" and not tab.is_visible(invitation)
  draw(tab, level)
  expect arcs(tab) == "33"
}

test "Undo and Redo step through the strokes, and back to the swan" {
  tab = arrive()
  swan = arcs_and_mirrors(tab)
  expect tab.is_disabled("Undo") and tab.is_disabled("Redo")
  draw(tab, smile)
  draw(tab, [point(0, -200)])
  tab.click("Undo")
  settle()
  expect arcs_and_mirrors(tab) == ["1", "1"] and brightness_at(tab, point(0, -200)) < 60
  tab.press("ctrl+z")
  expect arcs_and_mirrors(tab) == ["0", "0"]
  tab.press("ctrl+z")
  expect arcs_and_mirrors(tab) == swan and tab.is_disabled("Undo")

  tab.press("ctrl+shift+z")
  tab.click("Redo")
  settle()
  expect arcs_and_mirrors(tab) == ["1", "1"] and brightness_at(tab, smile_middle) > 220
  draw(tab, [point(0, 300)])
  expect tab.is_disabled("Redo")
}

test "Clear leaves no light at all, and can be undone" {
  tab = arrive()
  tab.click("Clear")
  settle()
  expect brightness_at(tab, swan_belly) == 0 and tab.is_disabled("Clear")
  tab.click("Undo")
  settle()
  expect brightness_at(tab, swan_belly) > 220
}

test "an example can be drawn on, and choosing it twice is one step" {
  tab = arrive()
  tab.click("Fish")
  tab.click("Fish")
  draw(tab, [point(0, -300)])
  expect tab.attribute(css(stage), "aria-label") == "The vault’s floor, with 4 strokes on it"
  tab.click("Undo")
  tab.click("Undo")
  expect tab.is_disabled("Undo")
}

test "earlier light stays on when a stroke ends" {
  tab = arrive()
  draw(tab, smile)
  drag(tab, [point(-300, -200), point(300, -200)])
  let_go(tab)
  expect brightness_at(tab, smile_middle) > 200 and brightness_at(tab, point(250, -202)) > 200
}

test "a link's mirrors go up in the order they were drawn, and so do those of Make all" {
  tab = arrive()
  draw(tab, [point(-300, -200), point(300, -200)])
  tab.set_frame_rate(20)
  if each(true, false) { tab.reload() } else { tab.click("Make all crisp") }
  wait(300ms)
  expect brightness_at(tab, point(-220, -202)) > 200 and brightness_at(tab, point(250, -202)) < 150
  settle()
  expect brightness_at(tab, point(250, -202)) > 220
}

test "Undo while mirrors are going up leaves the earlier drawing whole" {
  tab = arrive()
  tab.click("Heart")
  wait(400ms)
  tab.click("Undo")
  expect brightness_at(tab, swan_belly) > 200
}
