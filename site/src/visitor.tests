// What a visitor does and reads, for the page tests. Places are in the vault's units.
import test_tabs { BrowserTab, css, open_tab, wait }
import ./plane { Point, point }

pub const stage = ".stage"

// A slow frame rate keeps the tests quick.
pub fn arrive(address: Str = "/") -> BrowserTab {
  tab = open_tab(address)
  tab.set_frame_rate(5)
  settle()
  tab
}

// Waits until the mirrors are built and the picture is sharp.
pub fn settle() { wait(4s) }

// The pixels from the stage's top left corner to a place.
pub fn on_stage(tab: BrowserTab, place: Point) -> Point {
  (place / 1170.0 + 0.5) * tab.bounding_box(css(stage)).width
}

pub fn point_at(tab: BrowserTab, place: Point) {
  pixel = on_stage(tab, place)
  tab.point_at(css(stage), pixel.x, pixel.y)
}

// Leaves the button down.
pub fn drag(tab: BrowserTab, places: [Point]) {
  point_at(tab, places[0])
  tab.pointer_down()
  middle = on_stage(tab, point(0, 0))
  for place in places[1..] {
    pixel = middle + place * (middle.x / 585.0)
    tab.point_at(css(stage), pixel.x, pixel.y)
  }
}

pub fn draw(tab: BrowserTab, places: [Point]) {
  drag(tab, places)
  tab.pointer_up()
  settle()
}

// The bottom of a circle of radius 200 round (60, -100), which turns 45° and so is one arc.
pub const smile: List<Point> = List.filled_by(9, i => {
  point(60, -100) + plane.rotated(point(0, 200), (22.5 - F64(i) * 5.625).to_radians())
})

pub const smile_middle = point(60, 100)

// The numbers of arcs and of mirrors.
pub fn tally(tab: BrowserTab) -> List<Text> { tab.texts(css(".tally dd"))[..2].map(text => text) }

// This stroke is one arc, with no room for its mirror. The badge that marks it covers `on_badge`.
pub const along_wall: List<Point> = [point(-50, -488), point(0, -492), point(50, -488)]
pub const on_badge = point(0, -484)

// The bytes of the picture that the page saves. The keyboard leaves a stroke in hand.
pub fn saved(tab: BrowserTab, by_keyboard: Bool = false) -> List<u8> {
  before = tab.downloads().size
  if by_keyboard { tab.press_in("Save a picture", "enter") } else { tab.click("Save a picture") }

  // The browser encodes the picture in real time, and not by the test's clock, so this keeps
  // asking.
  while tab.downloads().size == before { wait(20ms) }
  file = tab.downloads().last() else panic("nothing was saved")
  expect file.name == "gathered-sunlight.png"
  file.body
}
