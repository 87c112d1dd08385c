import test_tabs { BrowserTab, TestColor, wait }
import ./canvases { across, color_on, is_warning }
import ./examples { Example }
import ./photo { Photo }
import ./plane { Point, point }
import ./shapes { pieces_of }
import ./stroke { Stroke }
import ./tracing { traced_example }
import ./visitor { along_wall, arrive, draw, on_badge, saved, settle, smile }

with test_tabs

test "the saved picture changes with the sun, and is the same to the byte when it returns" {
  set_time_limit(2m)
  tab = arrive()
  at_noon = saved(tab)
  expect at_noon[1..4] == "PNG".bytes and at_noon.be32(16) == 1400 and at_noon.be32(20) == 1400
  tab.type("Time of day", "750")
  expect saved(tab) != at_noon
  tab.type("Time of day", "720")
  expect saved(tab) == at_noon and tab.downloads().size == 3
}

fn color_at(photo: Photo, place: Point) -> TestColor {
  pixel = (place / 1170.0 + 0.5) * 1400.0
  photo.color_at(pixel.x.floor().to_int_clamped(), pixel.y.floor().to_int_clamped())
}

fn place_of(x: Int, y: Int) -> Point { ((point(F64(x), F64(y)) + 0.5) / 1400.0 - 0.5) * 1170.0 }

// The red of the four cells that a pixel of the picture lies between.
fn reds_round(traced: [u8], place: Point) -> List<Int> {
  cell = (place + 500.0) * 0.9 - 0.5
  first = cell.y.floor().to_int_clamped() * 900 + cell.x.floor().to_int_clamped()
  [first, first + 1, first + 900, first + 901].map(i => Int(traced[i * 4]))
}

// No stone of the floor is redder than this, and scaling the light may round it by one.
const reddest_stone = 12

test "all over the floor, the picture shows the light that's traced for its hour and no other" {
  set_time_limit(2m)
  (time, is_crisp) = (each(720, 840), each(false, true))
  tab = arrive()
  if is_crisp {
    tab.click("Hello")
    settle()
  }

  tab.click("Show mirrors")
  tab.type("Time of day", "{time}")
  photo = Photo(saved(tab))
  traced = traced_example(if is_crisp { :hello } else { :swan }, time)
  for y in 0..1400 by 2 {
    for x in 0..1400 by 2 {
      place = place_of(x, y)
      if place.length() > 497.0 { continue }
      (red, near) = (photo.color_at(x, y).r, reds_round(traced, place))
      expect near.any(light => red >= light - 1)
        and near.any(light => red <= light + reddest_stone + 1)
    }
  }
}

// The test above hides the mirrors. A sunbeam is drawn for the last 70 units of its way to one.
test "showing the mirrors adds nothing to the picture but them and their sunbeams" {
  set_time_limit(2m)
  tab = arrive()
  draw(tab, smile)
  shown = Photo(saved(tab))
  tab.click("Show mirrors")
  hidden = Photo(saved(tab))
  line = pieces_of([Stroke.through(smile)])[0].mirror.line
  expect smile.all(place => plane.distance_to_line(place, line) > 80.0)

  var changed = 0
  for y in 0..1400 by 2 {
    for x in 0..1400 by 2 {
      if shown.color_at(x, y) == hidden.color_at(x, y) { continue }
      expect plane.distance_to_line(place_of(x, y), line) < 73.0
      changed += 1
    }
  }

  expect changed > 0
}

test "the picture marks an arc whose mirror can't fit, whether or not it shows the mirrors" {
  set_time_limit(2m)
  tab = arrive()
  draw(tab, smile)
  draw(tab, along_wall)
  shows_mirrors = each(true, false)
  if not shows_mirrors { tab.click("Show mirrors") }
  photo = Photo(saved(tab))
  expect is_warning(color_at(photo, on_badge))

  // Light is never bluer than it's red, and silver is.
  on_mirror = pieces_of([Stroke.through(smile)])[0].mirror.line[200]
  across = [-1.0, 0.0, 1.0].map(y => color_at(photo, on_mirror + point(0, y)))
  expect across.any(color => color.b > color.r + 20) == shows_mirrors
}

test "the picture shows the sun where it stands, and its beams from there" {
  set_time_limit(2m)
  tab = arrive()
  draw(tab, [point(0, 0)])
  line = pieces_of([Stroke(point(0, 0))])[0].mirror.line
  left_end = line.min_by(corner => corner.x) else panic("a mirror has corners")
  beside = List.filled_by(30, i => left_end + point(-10, F64(i) - 20.0))
  at_noon = Photo(saved(tab))
  tab.type("Time of day", "540")
  at_nine = Photo(saved(tab))
  expect color_at(at_noon, point(0, -556)).r == 255 and color_at(at_nine, point(0, -556)).r < 255
  expect color_at(at_nine, point(-393, -393)).r == 255
  expect beside.any(place => color_at(at_nine, place).b > color_at(at_noon, place).b + 5)
}

test "a picture that's saved while the mirrors are going up is whole" {
  set_time_limit(2m)
  tab = arrive()
  draw(tab, smile)
  draw(tab, along_wall)
  tab.click("Make all crisp")
  tab.click("Make all glow")
  expect color_on(tab, :marks, on_badge).a == 0
  early = saved(tab)
  settle()
  expect saved(tab) == early
}

test "the picture leaves out the ray that's being followed" {
  set_time_limit(2m)
  tab = arrive()
  tab.click("Hello")
  before = saved(tab)
  tab.click("Follow one ray")
  expect tab.is_visible("Ray to follow") and saved(tab) == before
}

test "there's nothing to save or share from an empty floor" {
  tab = arrive()
  tab.click("Clear")
  expect tab.is_disabled("Save a picture") and tab.is_disabled("Copy a link")
}

test "crisp mirrors and screens show in the picture, look different, and never dim a line" {
  set_time_limit(2m)
  tab = arrive()
  tab.click("Make all crisp")
  shown = Photo(saved(tab))
  tab.click("Show mirrors")
  hidden = Photo(saved(tab))
  pieces = pieces_of(Example.swan.strokes().map(drawn => drawn.made(:crisp)))
  plates = pieces.filter_map(piece => piece.mirror.screen)

  var silver = 0, rim = 0
  for y in 0..1400 {
    for x in 0..1400 {
      (color, before, place) = (shown.color_at(x, y), hidden.color_at(x, y), place_of(x, y))
      if color == before { continue }

      // A black plate hides the stone that's under it, and nothing more.
      expect color.r >= before.r - reddest_stone - 1
      on_screen = plates.any(plate => plane.distance_to_line(place, [plate.from, plate.to]) < 4.5)
      on_mirror = pieces.any(piece => plane.distance_to_line(place, piece.mirror.line) < 2.5)
      expect on_screen or on_mirror
      if color.b > color.r + 20 { silver += 1 }
      if not on_mirror and color.b > before.b + 30 { rim += 1 }
      expect on_mirror or color.b <= color.r + 6
    }
  }

  expect silver > 500 and rim > 500
}
