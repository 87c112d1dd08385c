import test_tabs { BrowserTab, css }
import ./canvases { brightness_at, color_on }
import ./plane { point }
import ./shapes { pieces_of }
import ./stroke { Stroke }
import ./visitor { along_wall, arrive, draw, move_through, smile, smile_middle }

with test_tabs

fn story(tab: BrowserTab) -> Text { tab.texts(css(".story")).join("") }

test "hiding the mirrors leaves their light" {
  tab = arrive()
  draw(tab, smile)
  on_mirror = pieces_of([Stroke.through(smile)])[0].mirror.line[200]
  expect [-1.0, 0.0, 1.0].any(y => color_on(tab, :marks, on_mirror + point(0, y)).b > 120)
  tab.click("Show mirrors")
  expect color_on(tab, :marks, on_mirror).a == 0 and brightness_at(tab, smile_middle) > 220
}

test "pointing at an arc follows its ray, which misses once the sun moves" {
  tab = arrive()
  draw(tab, [point(0, -200)])
  draw(tab, smile)
  tab.click("Follow one ray")
  expect story(tab).starts_with("Arc 1 ")

  // The smile is drawn from left to right along the bottom of a circle, so it bends left.
  move_through(tab, [smile_middle])
  expect story(tab)
    .starts_with("Arc 2 bends left. This ray comes in at 45.0° to the normal, leaves at 45.0°")
  expect story(tab).ends_with("grazes the arc.") and tab.value("Ray to follow") == "22"
  teal = color_on(tab, :marks, smile[1])
  expect teal.g > 200 and teal.r < 120

  // The ray is level there, and is drawn on past the arc in both directions. An arc may lie up to
  // 3.5 units from its stroke.
  for x in [-400.0, 200.0] {
    expect [96.5, 97.5, 98.5, 99.5].any(y => color_on(tab, :marks, point(x, y)).a > 150)
  }

  // It comes straight down to its mirror, from the wall.
  pieces = pieces_of([Stroke(point(0, -200)), Stroke.through(smile)])
  bounce = probe.at_stop(pieces, 22, 720)?.path.first()?.bounce else panic("it has no ray")
  expect [-1.0, 0.0, 1.0].any(x => color_on(tab, :marks, bounce.at + point(x, -150)).a > 150)

  tab.type("Time of day", "740")
  expect story(tab).ends_with("misses its mark.")
}

test "the followed ray stays in the drawing as that shrinks" {
  tab = arrive()
  tab.click("Follow one ray")
  tab.type("Ray to follow", "300")
  expect story(tab).starts_with("Arc 21 ")
  tab.click("Clear")
  expect story(tab) == "There are no rays yet. Draw something first."
  draw(tab, smile.reversed())
  expect story(tab).starts_with("Arc 1 bends right.")
  violet = color_on(tab, :marks, smile[6])
  expect violet.b > 240 and violet.g < 180
}

test "a mirror that can't fit isn't drawn in silver" {
  tab = arrive()
  draw(tab, along_wall)
  line = pieces_of([Stroke.through(along_wall)])[0].mirror.line
  colors = List.filled_by(8, i => color_on(tab, :marks, line[i * line.size / 8]))
  expect colors.any(color => color.a > 0) and colors.all(color => color.r >= color.b)
}

test "the stage shows a crisp mirror and its screen under the light, unless they're hidden" {
  tab = arrive()
  tab.click("Crisp")
  draw(tab, smile)
  strip = pieces_of([Stroke.through(smile, kind: :crisp)])[0].mirror
  plate = strip.screen else panic("it should fit")
  (on_mirror, on_screen) = (strip.line[300], plate.from.mix(plate.to, 0.5))
  expect [-1.0, 0.0, 1.0].any(y => color_on(tab, :fittings, on_mirror + point(0, y)).b > 120)
  expect color_on(tab, :fittings, on_screen).a == 255 and color_on(tab, :fittings, on_screen).b < 80
  expect color_on(tab, :marks, on_mirror).a == 0 and color_on(tab, :marks, on_screen).a == 0
  expect tab.is_visible(css("#fittings + #light"))

  tab.click("Show mirrors")
  expect color_on(tab, :fittings, on_mirror).a == 0 and color_on(tab, :fittings, on_screen).a == 0
  expect brightness_at(tab, smile_middle) > 220
}

test "a followed crisp ray is drawn as far as its screen at noon, and to the wall at 15:00" {
  tab = arrive()
  tab.click("Crisp")
  draw(tab, [point(-60, 0), point(60, 0)])
  tab.click("Show mirrors")
  tab.click("Follow one ray")
  expect story(tab).ends_with("grazes the arc. Its path ends on the screen.")
  expect [-3.0, -2.0, -1.0].all(y => color_on(tab, :marks, point(80, y)).a == 0)
  expect color_on(tab, :marks, point(62.5, -8)).a == 255

  // Its facet now faces the sun, so it goes back up and to the right.
  tab.type("Time of day", "900")
  expect story(tab).ends_with("misses its mark.")
  expect List
    .filled_by(9, i => color_on(tab, :marks, point(230.0 + F64(i), -304)))
    .any(color => color.a > 150)
}
