// What a visitor does and sees, for the page tests. Places are in the vault's units.
import test_tabs { BrowserTab, TestColor, css, open_tab, wait }
import ./plane { Point, point }

pub const stage = ".stage"

// A slow frame rate keeps the tests quick.
pub fn arrive(address: Str = "/") -> BrowserTab {
  tab = open_tab(address)
  tab.set_frame_rate(5)
  settle()
  tab
}

// Waits until the mirrors are built and the picture is sharp.
pub fn settle() { wait(4s) }

// The pixels from the stage's top left corner to a place.
pub fn on_stage(tab: BrowserTab, place: Point) -> Point {
  (place / 1170.0 + 0.5) * tab.bounding_box(css(stage)).width
}

pub fn point_at(tab: BrowserTab, place: Point) {
  pixel = on_stage(tab, place)
  tab.point_at(css(stage), pixel.x, pixel.y)
}

// Leaves the button down.
pub fn drag(tab: BrowserTab, places: [Point]) {
  point_at(tab, places[0])
  tab.pointer_down()
  middle = on_stage(tab, point(0, 0))
  for place in places[1..] {
    pixel = middle + place * (middle.x / 585.0)
    tab.point_at(css(stage), pixel.x, pixel.y)
  }
}

pub fn draw(tab: BrowserTab, places: [Point]) {
  drag(tab, places)
  tab.pointer_up()
  settle()
}

// The bottom of a circle of radius 200 round (60, -100), which turns 45° and so is one arc.
pub const smile: List<Point> = List.filled_by(9, i => {
  point(60, -100) + plane.rotated(point(0, 200), (22.5 - F64(i) * 5.625).to_radians())
})

pub const smile_middle = point(60, 100)

// How red the light is at a place, from 0 to 255. A caustic is only a pixel wide, so this takes the
// brightest of a few, from just above the place to just below it.
pub fn glow_at(tab: BrowserTab, place: Point) -> Int {
  pixel = (place / 1000.0 + 0.5) * tab.bounding_box(css("#light")).width
  List.filled_by(9, i => tab.color_at(css("#light"), pixel.x, pixel.y + F64(i - 4) * 0.6).r).max()
    else 0
}

// The light from 5 units above a place to 5 below, of the drawing and of a half-drawn stroke.
fn lights_across(tab: BrowserTab, place: Point) -> List<TestColor> {
  ["#light", "#trail"].filter(canvas => tab.count(css(canvas)) == 1).flat_map(canvas => {
    width = tab.bounding_box(css(canvas)).width
    List.filled_by(11, i => {
      pixel = ((place + point(0, F64(i - 5))) / 1000.0 + 0.5) * width
      tab.color_at(css(canvas), pixel.x, pixel.y)
    })
  })
}

// The light is bright gold, which can be all but white in the middle of a line.
pub fn shines(tab: BrowserTab, place: Point) -> Bool {
  lights_across(tab, place).any(color => color.r > 220 and color.r >= color.g > color.b)
}

pub fn is_dark(tab: BrowserTab, place: Point) -> Bool {
  lights_across(tab, place).all(color => color.r == 0)
}

pub fn is_chalked(tab: BrowserTab, place: Point) -> Bool {
  color = mark_at(tab, place)
  color.a > 100 and color.b > color.r > 200
}

pub fn mark_at(tab: BrowserTab, place: Point) -> TestColor {
  pixel = on_stage(tab, place)
  tab.color_at(css("#marks"), pixel.x, pixel.y)
}

pub fn fitting_at(tab: BrowserTab, place: Point) -> TestColor {
  pixel = on_stage(tab, place)
  tab.color_at(css("#fittings"), pixel.x, pixel.y)
}

// The numbers of arcs and of mirrors.
pub fn tally(tab: BrowserTab) -> List<Text> { tab.texts(css(".tally dd"))[..2].map(text => text) }

// This stroke is one arc, with no room for its mirror. The badge that marks it covers `on_badge`.
pub const along_wall: List<Point> = [point(-50, -488), point(0, -492), point(50, -488)]
pub const on_badge = point(0, -484)

pub fn is_warning(color: TestColor) -> Bool {
  color == TestColor { r: 255, g: 107, b: 107, a: 255 }
}

// The bytes of the picture that the page saves. The keyboard leaves a stroke in hand.
pub fn saved(tab: BrowserTab, by_keyboard: Bool = false) -> List<u8> {
  before = tab.downloads().size
  if by_keyboard { tab.press_in("Save a picture", "enter") } else { tab.click("Save a picture") }

  // The browser encodes the picture in real time, and not by the test's clock, so this keeps
  // asking.
  while tab.downloads().size == before { wait(20ms) }
  file = tab.downloads().last() else panic("nothing was saved")
  expect file.name == "gathered-sunlight.png"
  file.body
}
