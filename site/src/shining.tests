// The line shines while it's being drawn, as a visitor sees it.
import test_tabs { BrowserTab, TestColor, css, wait }
import ./canvases {
  Canvas, across, brightness_at, color_on, colors_on, expect_cells, is_chalked, is_dark, is_warning,
  shines,
}
import ./plane { Point, point }
import ./shapes { pieces_of }
import ./stroke { Kind, Stroke }
import ./sun
import ./tracing { traced_pixels }
import ./visitor {
  Pointer, along_wall, arcs_and_mirrors, arcs_mirrors_and_rays, arrive, drag, let_go, move_through,
  on_badge, saved, settle, smile, smile_middle,
}

with test_tabs

const half_level: List<Point> = [point(-200, 0), point(100, 0)]
const on_half_level: List<Point> = [point(-150, 0), point(-50, 0), point(50, 0)]

const underline: List<Point> = [point(-200, 200), point(200, 200)]
const on_hello_o = point(325, 100)

// An empty floor, with this kind chosen for the next stroke.
fn arrive_for(kind: Str) -> BrowserTab {
  tab = arrive()
  tab.click("Clear")
  tab.click(kind)
  settle()
  tab
}

test "a line shines behind a hand that rests, and isn't counted yet" {
  tab = arrive_for("Crisp")
  drag(tab, half_level)
  for pause in [0s, 5s] {
    wait(pause)
    expect on_half_level.all(place => shines(tab, place) and not is_chalked(tab, place))
    expect is_dark(tab, point(180, 0)) and is_chalked(tab, point(100, 0))
    expect arcs_mirrors_and_rays(tab) == ["0", "0", "0"]
  }
}

// One step makes one stretch, which is planned as a whole stroke is. The cells run the length of
// the line and past both its ends, from 12 units above it to 12 below.
test "a half-drawn stroke's canvas shows the traced light of its mirrors, and nothing else" {
  set_time_limit(3m)
  kind = each(Kind.glow, Kind.crisp)
  tab = arrive_for(kind.label)
  drag(tab, half_level)
  pieces = pieces_of([Stroke.through(half_level, kind: kind)])
  expect pieces.map(piece => piece.mirror.fits) == [true, true]

  cells = List.filled_by(170 * 12, i => (140 + i % 170, 244 + i / 170))
  expect_cells(tab, :trail, cells, traced_pixels(pieces, sun.noon, size: 500), 500)
}

test "the light is never more than 40 units behind a slow hand, whose tip is chalk" {
  set_time_limit(2m)
  tab = arrive_for(each("Glow", "Crisp"))
  drag(tab, [point(-100, 0), point(-90, 0)])
  expect is_dark(tab, point(-95, 0)) and is_chalked(tab, point(-90, 0))
  for x in 0..15 {
    tip = point(F64(x) * 13.0 - 60.0, 0)
    move_through(tab, [tip])
    expect shines(tab, tip - point(38, 0)) and is_chalked(tab, tip)
  }
}

test "half a circle shines, under a mouse or under a finger on a phone" {
  set_time_limit(2m)
  tab = arrive_for("Glow")
  half = List.filled_by(31, i => plane.rotated(point(150, 0), (F64(i) * 6.0).to_radians()))
  pointer = each(Pointer.mouse, Pointer.finger)
  if pointer == :finger { tab.resize(390, 800) }
  drag(tab, half, pointer)
  expect [point(106, 106), point(0, 150), point(-106, 106)].all(place => shines(tab, place))
  expect is_dark(tab, point(0, 0))
  expect tab.bounding_box(css("#trail")) == tab.bounding_box(css("#light"))
}

test "with reduced motion, the line is chalk and nothing shines until the hand lifts" {
  tab = arrive()
  on_smile: List<Point> = [smile_middle]
  (kind, line, on_line) = each(("Crisp", half_level, on_half_level), ("Glow", smile, on_smile))
  if each(true, false) { tab.click("Clear") }
  tab.click(kind)
  tab.set_reduced_motion(true)
  drag(tab, line)
  wait(5s)
  expect on_line.all(place => is_chalked(tab, place) and is_dark(tab, place))
  let_go(tab)
  expect on_line.all(place => shines(tab, place) and not is_chalked(tab, place))
  settle()
  expect on_line.all(at => color_on(tab, :marks, at).a < 40 and brightness_at(tab, at) > 220)
}

test "where there's no room for a mirror, the line stays chalk and isn't marked yet" {
  tab = arrive_for("Glow")
  drag(tab, along_wall + [point(50, -400), point(50, -200)])
  expect List.filled_by(5, i => point(0, F64(i) - 493.0)).any(place => is_chalked(tab, place))
  expect not is_warning(color_on(tab, :marks, on_badge))
    and tab.texts(css(".misfits")).join("") == ""
  expect not is_chalked(tab, point(50, -300))
}

test "while the sun is away the line is chalk, and its light comes into focus at noon" {
  tab = arrive_for("Glow")
  tab.type("Time of day", "900")
  drag(tab, smile)
  expect is_chalked(tab, smile_middle) and not shines(tab, smile_middle)
  settle()
  expect shines(tab, smile_middle) and not is_chalked(tab, smile_middle)
  expect arcs_and_mirrors(tab) == ["0", "0"]
}

test "a line shines in every frame as it settles, into just the drawing that its link gives" {
  set_time_limit(2m)
  tab = arrive_for(each("Crisp", "Glow"))
  drag(tab, half_level + [point(200, 0)])
  tab.set_frame_rate(60)
  expect shines(tab, point(-150, 0))
  let_go(tab)
  for _ in 0..15 {
    expect [point(-150, 0), point(150, 0)].all(at => shines(tab, at) and not is_chalked(tab, at))
    wait(16ms)
  }

  settle()
  expect shines(tab, point(-150, 0))
    and arcs_and_mirrors(tab) == ["4", "4"]
    and tab.count(css("#trail")) == 0
  expect saved(tab) == saved(arrive(tab.address()))
}

test "a stroke that ends while an example is going up doesn't go dark to wait for it" {
  tab = arrive_for("Crisp")
  tab.click("Hello")
  drag(tab, underline)
  expect shines(tab, point(0, 200)) and is_dark(tab, on_hello_o)
  let_go(tab)
  expect shines(tab, point(0, 200)) and shines(tab, on_hello_o)
}

fn arrive_at_hello(kind: Str) -> BrowserTab {
  tab = arrive()
  tab.click("Hello")
  tab.click(kind)
  settle()
  tab
}

// The colors on one of the stage's canvases, down a line that slants across most of Hello.
fn sample(tab: BrowserTab, canvas: Canvas) -> List<TestColor> {
  shares = List.filled_by(60, i => point(-0.3, -0.1) + point(0.01, 0.005) * F64(i))
  colors_on(tab, canvas, shares.map(share => share * canvas.units_across))
}

test "a half-drawn stroke is in neither the address, a link nor a picture, and moves no mirror" {
  set_time_limit(2m)
  tab = arrive_at_hello("Crisp")
  (address, picture, figures) = (tab.address(), saved(tab), arcs_mirrors_and_rays(tab))
  (light, fittings) = (sample(tab, :light), sample(tab, :fittings))
  expect light.any(color => color.r > 100) and fittings.any(color => color.a > 0)

  drag(tab, underline)
  expect shines(tab, on_hello_o) and shines(tab, point(0, 200))
  expect sample(tab, :light) == light and sample(tab, :fittings) == fittings
  settle()
  expect arcs_mirrors_and_rays(tab) == figures and figures[0] == "24" and tab.address() == address
  expect saved(tab, by_keyboard: true) == picture
  tab.press_in("Copy a link", "enter")
  expect (tab.copied() else "").ends_with(address) and shines(tab, point(0, 200))
}

test "a half-drawn stroke gives Undo nothing to do, and leaves Redo its step" {
  tab = arrive("/#fkfk")
  tab.click("Clear")
  tab.click("Undo")
  drag(tab, half_level)
  expect shines(tab, on_half_level[0]) and tab.is_disabled("Undo") and tab.is_enabled("Redo")
  tab.press("escape")
  expect tab.is_disabled("Undo") and tab.is_enabled("Redo")
}

type Mishap = escape | undo | interruption | too_many_arcs

test "a stroke that's dropped leaves no trace, on the stage or in the next stroke" {
  set_time_limit(3m)
  (tab, mishap) = (arrive_at_hello(each("Crisp", "Glow")), Mishap.all[each(0..Mishap.all.size)])
  canvases: List<Canvas> = [:stones, :fittings, :light, :marks]
  (address, before) = (tab.address(), canvases.map(canvas => sample(tab, canvas)))
  drag(tab, underline, if mishap == :interruption { :finger } else { :mouse })
  expect shines(tab, point(0, 200))
  match mishap {
    :escape => tab.press("escape")
    :undo => tab.press("ctrl+z")
    :interruption => tab.cancel_touch()
    :too_many_arcs => {
      zigzag = List.filled_by(50, i => point(if i % 2 == 0 { -300 } else { 300 }, F64(i) * -4.0))
      move_through(tab, zigzag)
      let_go(tab)
    }
  }

  expect is_dark(tab, point(0, 200)) and not is_chalked(tab, underline[1])
  expect color_on(tab, :marks, underline[1]).a < 100
  expect tab.is_visible("That stroke would take the vault past its 200 mirrors.")
    == (mishap == :too_many_arcs)
  if mishap is :escape | :undo { let_go(tab) }
  expect arcs_and_mirrors(tab) == ["24", "24"]
  settle()
  expect tab.count(css(".stage canvas")) == canvases.size and tab.address() == address
  expect canvases.map(canvas => sample(tab, canvas)) == before

  drag(tab, [point(-200, 300), point(200, 300)])
  expect shines(tab, point(0, 300)) and is_dark(tab, point(0, 200))
}

test "a gesture gives the same drawing and light, whether or not it shone" {
  set_time_limit(3m)
  kind = each("Glow", "Crisp")
  wavy = List.filled_by(40, i => point(F64(i) * 15.0 - 300.0, 80.0 * (F64(i) * 0.3).sin()))
  var results = List<(Text, List<u8>, List<TestColor>)>()
  for is_reduced in [true, false] {
    tab = arrive_for(kind)
    tab.set_reduced_motion(is_reduced)
    drag(tab, wavy)
    expect shines(tab, wavy[5]) != is_reduced
    let_go(tab)
    settle()
    results.push((tab.address(), saved(tab), sample(tab, :light)))
  }

  expect results[0] == results[1]
}

test "a line on a busy floor gets that floor's exposure" {
  tab = arrive_for("Crisp")
  (under, over_it) = ([point(-100, 470), point(100, 470)], across(point(-50, 470), 5))
  drag(tab, under)
  alone = colors_on(tab, :trail, over_it).sum(color => color.r)
  tab.press("escape")
  let_go(tab)
  tab.click("Spiral")
  drag(tab, under)
  expect 0 < colors_on(tab, :trail, over_it).sum(color => color.r) < alone
}
