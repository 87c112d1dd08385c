import test_tabs { BrowserTab, css, wait }
import ./canvases { brightness_at, color_on }
import ./plane { point }
import ./shapes { pieces_of }
import ./stroke { Stroke }
import ./visitor {
  arcs_and_mirrors, arrive, drag, draw, hour, invitation, let_go, move_through, settle, smile,
  smile_middle,
}

with test_tabs

fn brightness_along(tab: BrowserTab) -> List<Int> {
  [smile[1], smile[4], smile[7]].map(place => brightness_at(tab, place))
}

test "dragging the sun melts the drawing, and dragging it back restores it exactly" {
  tab = arrive()
  draw(tab, smile)
  at_noon = brightness_along(tab)
  expect at_noon.all(red => red > 220) and hour(tab) == "12:00"

  draw(tab, [point(0, -556), point(278, -481.5)])
  expect hour(tab) == "14:00" and brightness_along(tab).all(red => red < 60)
  expect color_on(tab, :marks, point(278, -481.5)).r == 255
    and color_on(tab, :marks, point(0, -556)).a == 0
  expect arcs_and_mirrors(tab) == ["1", "1"] and tab.is_visible("The mirrors were shaped for noon.")

  // This stops three minutes short of noon.
  draw(tab, [point(278, -481.5), point(7, -556)])
  expect hour(tab) == "12:00" and brightness_along(tab) == at_noon
}

test "a drag of the sun that strays over the floor draws nothing" {
  tab = arrive()
  swan = arcs_and_mirrors(tab)
  draw(tab, [point(0, -556), point(-100, -100)])
  expect hour(tab) == "9:00" and arcs_and_mirrors(tab) == swan
  move_through(tab, [point(556, 0)])
  expect hour(tab) == "9:00"
}

test "the slider moves the sun, and Back to noon returns it" {
  tab = arrive()
  expect tab.is_disabled("Back to noon")
  tab.press_in("Time of day", "right")
  expect hour(tab) == "12:05"
  tab.type("Time of day", "450")
  expect hour(tab) == "7:30"
  tab.click("Back to noon")
  settle()
  expect hour(tab) == "12:00" and tab.value("Time of day") == "720"
}

test "a day passes through the afternoon and the morning, and ends at noon" {
  tab = arrive()
  draw(tab, smile)
  tab.click("Let a day pass")
  wait(5s)
  expect hour(tab).starts_with("14:")
  wait(4s)
  expect hour(tab).starts_with("8:") or hour(tab).starts_with("9:")
  wait(7s)
  expect hour(tab) == "12:00" and tab.is_visible("Let a day pass")
  expect brightness_at(tab, smile_middle) > 220
}

test "the sun stays where it's stopped, or where it's put during a day" {
  tab = arrive()
  tab.click("Let a day pass")
  wait(3s)
  tab.click("Stop the sun")
  stopped = hour(tab)
  settle()
  expect hour(tab) == stopped and stopped != "12:00"

  tab.click("Let a day pass")
  tab.type("Time of day", "600")
  settle()
  expect hour(tab) == "10:00" and tab.is_visible("Let a day pass")
}

test "drawing, or choosing an example, brings the sun back so that the picture shows" {
  tab = arrive()
  tab.type("Time of day", "900")
  drag(tab, smile)
  let_go(tab)
  settle()
  expect hour(tab) == "12:00" and brightness_at(tab, smile_middle) > 220
  tab.type("Time of day", "900")
  tab.click("Moon")
  settle()
  expect hour(tab) == "12:00"
}

test "a finger that lands just under the sun moves it, and doesn't draw" {
  tab = arrive()
  tab.resize(390, 800)
  drag(tab, [point(0, -480), point(350, -350)], :finger)
  let_go(tab, :finger)
  expect hour(tab) == "15:00" and tab.is_visible(invitation)
}

test "the drawing melts while the sun is still moving" {
  tab = arrive()
  draw(tab, smile)
  drag(tab, [point(0, -556), point(278, -481.5)])
  expect brightness_along(tab).all(red => red < 60)
}

test "sunbeams come in from where the sun is" {
  tab = arrive()
  draw(tab, [point(0, 0)])
  line = pieces_of([Stroke(point(0, 0))])[0].mirror.line
  left_end = line.min_by(corner => corner.x) else panic("a mirror has corners")
  beside = List.filled_by(30, i => left_end + point(-10, F64(i) - 20.0))
  expect beside.all(place => color_on(tab, :marks, place).a == 0)
  tab.type("Time of day", "540")
  expect beside.any(place => color_on(tab, :marks, place).a > 0)
}
