import test_tabs { css, wait }
import ./canvases { brightness_at, color_on, is_dark, shines }
import ./plane { Point, point }
import ./visitor {
  along_wall, arcs_and_mirrors, arcs_mirrors_and_rays, arrive, drag, draw, let_go, move_through,
  on_badge, on_stage, press_at, settle, smile, smile_middle, stage,
}

with test_tabs

const swan_belly = point(10, 198)

test "the page opens on a lit swan, which makes way for the first stroke" {
  tab = arrive()
  expect brightness_at(tab, swan_belly) > 220 and brightness_at(tab, smile_middle) < 120
  expect tab.is_visible("Draw on the floor to begin your own")

  draw(tab, smile)
  expect brightness_at(tab, swan_belly) < 40 and brightness_at(tab, smile_middle) > 220
  expect brightness_at(tab, smile_middle - point(0, 30)) == 0
  expect arcs_and_mirrors(tab) == ["1", "1"]
    and not tab.is_visible("Draw on the floor to begin your own")
}

test "for a visitor who wants less motion, a stroke is only chalk until it's finished" {
  tab = arrive()
  tab.set_reduced_motion(true)
  drag(tab, smile)
  settle()
  expect color_on(tab, :marks, smile_middle).a > 100 and is_dark(tab, smile_middle)
  let_go(tab)
  settle()
  expect color_on(tab, :marks, smile_middle).a < 40 and brightness_at(tab, smile_middle) > 220
}

test "an S gets a mirror for each bend, and a tap gets one more" {
  tab = arrive()
  draw(tab, List.filled_by(21, i => point(F64(i) * 13.0, 12.0 * (F64(i) * 0.314).sin())))
  expect arcs_and_mirrors(tab) == ["2", "2"]
  draw(tab, [point(-100, -100)])
  expect arcs_and_mirrors(tab) == ["3", "3"] and brightness_at(tab, point(-100, -100)) > 220
}

// A dot turns through 73.7°, so its mirror has 120 + 463 facets.
test "the rays are counted" {
  tab = arrive()
  draw(tab, [point(0, 0)])
  draw(tab, [point(90, 0)])
  expect arcs_mirrors_and_rays(tab) == ["2", "2", "1,166"]
}

test "an arc whose mirror can't fit is marked, and stays dark" {
  tab = arrive()
  draw(tab, along_wall)
  expect arcs_mirrors_and_rays(tab) == ["1", "0", "0"]
  expect tab.has_text(css(".misfits"), "for 1 marked arc won’t fit")
  mark = color_on(tab, :marks, on_badge)
  expect mark.r > 240 and mark.g < 130 and brightness_at(tab, point(0, -490)) == 0

  draw(tab, smile)
  expect arcs_and_mirrors(tab) == ["2", "1"]
    and tab.has_text(css(".misfits"), "for 1 marked arc won’t fit")
}

test "a stroke that leaves the vault slides along the wall" {
  tab = arrive()
  drag(tab, [point(0, 300), point(0, 560), point(60, 560)])
  expect color_on(tab, :marks, point(0, 540)).a == 0
    and color_on(tab, :marks, point(53, 491)).a > 100
}

test "Escape drops the stroke that's being drawn" {
  tab = arrive()
  drag(tab, smile)
  tab.press("escape")
  let_go(tab)
  expect arcs_and_mirrors(tab) == ["0", "0"] and tab.has_text(css(".hint"), "Draw a curve here")
}

test "a right click, or a press below the vault, draws nothing" {
  tab = arrive()
  tab.right_click(css(stage))
  draw(tab, [point(-500, 500), point(0, 0)])
  expect tab.is_visible("Draw on the floor to begin your own")
}

test "a second finger doesn't spoil a stroke, and an interrupted one is dropped" {
  tab = arrive()
  press_at(tab, point(0, 0), :finger)
  drag(tab, [point(0, 300), point(75, 300)], :second_finger)
  let_go(tab, :second_finger)
  expect arcs_and_mirrors(tab) == ["0", "0"]
  move_through(tab, [point(100, 0)], :finger)
  let_go(tab, :finger)
  expect arcs_and_mirrors(tab) == ["1", "1"]

  drag(tab, [point(0, 300), point(100, 0)], :finger)
  tab.cancel_touch()
  expect arcs_and_mirrors(tab) == ["1", "1"] and color_on(tab, :marks, point(100, 0)).a < 100
}

test "Undo and Redo step through the strokes, and back to the swan" {
  tab = arrive()
  swan = arcs_and_mirrors(tab)
  expect tab.is_disabled("Undo") and tab.is_disabled("Redo")
  draw(tab, smile)
  draw(tab, [point(0, -200)])
  tab.click("Undo")
  settle()
  expect arcs_and_mirrors(tab) == ["1", "1"] and brightness_at(tab, point(0, -200)) < 60
  tab.press("ctrl+z")
  expect arcs_and_mirrors(tab) == ["0", "0"]
  tab.press("ctrl+z")
  expect arcs_and_mirrors(tab) == swan and tab.is_disabled("Undo")

  tab.press("ctrl+shift+z")
  tab.click("Redo")
  settle()
  expect arcs_and_mirrors(tab) == ["1", "1"] and brightness_at(tab, smile_middle) > 220
  draw(tab, [point(0, 300)])
  expect tab.is_disabled("Redo")
}

test "Undo in the middle of a stroke drops only that stroke" {
  tab = arrive()
  draw(tab, [point(0, -200)])
  drag(tab, smile)
  tab.press("ctrl+z")
  let_go(tab)
  expect arcs_and_mirrors(tab) == ["1", "1"]
}

test "Clear leaves no light at all, and can be undone" {
  tab = arrive()
  tab.click("Clear")
  settle()
  expect brightness_at(tab, swan_belly) == 0 and tab.is_disabled("Clear")
  tab.click("Undo")
  settle()
  expect brightness_at(tab, swan_belly) > 220
}

test "an example can be drawn on, and choosing it twice is one step" {
  tab = arrive()
  tab.click("Fish")
  tab.click("Fish")
  draw(tab, [point(0, -300)])
  expect tab.attribute(css(stage), "aria-label") == "The vault’s floor, with 4 strokes on it"
  tab.click("Undo")
  tab.click("Undo")
  expect tab.is_disabled("Undo")
}

test "a stroke that needs too many mirrors is refused, and the page says why" {
  tab = arrive()
  draw(tab, smile)
  drag(
    tab,
    List.filled_by(60, i => point(if i % 2 == 0 { -300 } else { 300 }, F64(i) * 8.0 - 240.0)),
  )
  let_go(tab)
  expect tab.is_visible("That stroke would take the vault past its 200 mirrors.")
  expect arcs_and_mirrors(tab) == ["1", "1"]
}

test "earlier light stays on when a stroke ends" {
  tab = arrive()
  draw(tab, smile)
  drag(tab, [point(-300, -200), point(300, -200)])
  let_go(tab)
  expect brightness_at(tab, smile_middle) > 200 and brightness_at(tab, point(250, -202)) > 200
}

test "a link's mirrors go up in the order they were drawn, and so do those of Make all" {
  tab = arrive()
  draw(tab, [point(-300, -200), point(300, -200)])
  tab.set_frame_rate(20)
  if each(true, false) { tab.reload() } else { tab.click("Make all crisp") }
  wait(300ms)
  expect brightness_at(tab, point(-220, -202)) > 200 and brightness_at(tab, point(250, -202)) < 150
  settle()
  expect brightness_at(tab, point(250, -202)) > 220
}

test "Undo while mirrors are going up leaves the earlier drawing whole" {
  tab = arrive()
  tab.click("Heart")
  wait(400ms)
  tab.click("Undo")
  expect brightness_at(tab, swan_belly) > 200
}

test "the page fits a phone either way up, and drawing lands where it should" {
  tab = arrive()
  (width, height) = each((340, 700), (700, 340))
  tab.resize(width, height)
  expect not tab.overflows_horizontally(css("html"))
  expect tab.bounding_box(css(stage)).height <= F64(height)
  draw(tab, [point(100, -100)])
  expect brightness_at(tab, point(100, -100)) > 200
}

test "a stroke that's asked for a menu goes on, and ends with its button's release" {
  tab = arrive()
  drag(tab, smile)
  tab.fire_event(css(stage), "contextmenu")
  expect shines(tab, smile_middle) and arcs_and_mirrors(tab) == ["0", "0"]
  let_go(tab)
  expect arcs_and_mirrors(tab) == ["1", "1"]
}

// A phone asks for a menu when a finger has been still for half a second.
test "a finger that rests before it moves still draws its stroke" {
  tab = arrive()
  press_at(tab, point(0, 0), :finger)
  tab.fire_event(css(stage), "contextmenu")
  move_through(tab, [point(100, 0)], :finger)
  let_go(tab, :finger)
  expect arcs_and_mirrors(tab) == ["1", "1"]
}

test "nothing that a visitor does at random breaks the page" {
  set_time_limit(2m)
  tab = arrive()
  tab.run_random_steps(40)
  expect tab.is_visible(css(stage))
}

test "the light lies exactly over the floor that's drawn on" {
  tab = arrive()
  (whole, floor) = (tab.bounding_box(css(stage)), tab.bounding_box(css("#light")))
  corner = on_stage(tab, [point(-500, -500)])[0]
  expect floor.x.is_near(whole.x + corner.x, 0.1) and floor.y.is_near(whole.y + corner.y, 0.1)
  expect floor.width.is_near(whole.width - 2.0 * corner.x, 0.1) and floor.height == floor.width
}

test "the page says when a stroke can get no longer, and still lights it" {
  set_time_limit(3m)
  tab = arrive()
  drag(tab, List.filled_by(599, i => plane.rotated(point(150.0 + F64(i) * 0.1, 0), F64(i) * 0.06)))
  expect tab.count(css(".hint")) == 0
  move_through(tab, [plane.rotated(point(210, 0), 36.0)])
  expect tab.is_visible("That’s as long as one stroke can be")
  let_go(tab)
  expect arcs_and_mirrors(tab)[1] != "0" and tab.count(css(".hint")) == 0
}
