// What a visitor does and reads, for the page tests. Places are in the vault's units.
import test_tabs { BrowserTab, css, open_tab, wait }
import ./plane { Point, point }

pub const stage = ".stage"

// A slow frame rate keeps the tests quick.
pub fn arrive(address: Str = "/") -> BrowserTab {
  tab = open_tab(address)
  tab.set_frame_rate(5)
  settle()
  tab
}

// Waits until the mirrors are built and the picture is sharp.
pub fn settle() { wait(4s) }

// The pixels from the stage's top left corner to each place.
pub fn on_stage(tab: BrowserTab, places: [Point]) -> List<Point> {
  width = tab.bounding_box(css(stage)).width
  places.map(place => (place / 1170.0 + 0.5) * width)
}

pub type Pointer = mouse | finger | second_finger

fn finger_number(pointer: Pointer) -> Int {
  if pointer == :second_finger { 2 } else { 1 }
}

pub fn press_at(tab: BrowserTab, place: Point, pointer: Pointer = :mouse) {
  pixel = on_stage(tab, [place])[0]
  if pointer == :mouse {
    tab.point_at(css(stage), pixel.x, pixel.y)
    tab.pointer_down()
  } else {
    tab.finger_down(css(stage), pixel.x, pixel.y, finger: finger_number(pointer))
  }
}

pub fn move_through(tab: BrowserTab, places: [Point], pointer: Pointer = :mouse) {
  for pixel in on_stage(tab, places) {
    if pointer == :mouse {
      tab.point_at(css(stage), pixel.x, pixel.y)
    } else {
      tab.finger_move(css(stage), pixel.x, pixel.y, finger: finger_number(pointer))
    }
  }
}

pub fn let_go(tab: BrowserTab, pointer: Pointer = :mouse) {
  if pointer == :mouse { tab.pointer_up() } else { tab.finger_up(finger: finger_number(pointer)) }
}

// Leaves the pointer down.
pub fn drag(tab: BrowserTab, places: [Point], pointer: Pointer = :mouse) {
  press_at(tab, places[0], pointer)
  move_through(tab, places[1..], pointer)
}

pub fn draw(tab: BrowserTab, places: [Point]) {
  drag(tab, places)
  let_go(tab)
  settle()
}

// The bottom of a circle of radius 200 round (60, -100), which turns 45° and so is one arc.
pub const smile: List<Point> = List.filled_by(9, i => {
  point(60, -100) + plane.rotated(point(0, 200), (22.5 - F64(i) * 5.625).to_radians())
})

pub const smile_middle = point(60, 100)

// This stroke is four arcs.
pub const level: List<Point> = [point(-200, 0), point(200, 0)]

// This stroke is one arc, with no room for its mirror. The badge that marks it covers `on_badge`.
pub const along_wall: List<Point> = [point(-50, -488), point(0, -492), point(50, -488)]
pub const on_badge = point(0, -484)

pub fn arcs_mirrors_and_rays(tab: BrowserTab) -> List<Text> { tab.texts(css(".tally dd")) }

pub fn arcs_and_mirrors(tab: BrowserTab) -> List<Text> { arcs_mirrors_and_rays(tab)[..2] }

pub fn arcs(tab: BrowserTab) -> Text { arcs_mirrors_and_rays(tab)[0] }

pub fn hour(tab: BrowserTab) -> Text { tab.texts(css(".hour strong")).join("") }

// The page says this while the opening swan is showing.
pub const invitation = "Draw on the floor to begin your own"

// What follows a link's #.
pub fn fragment_of(link: Str) -> Text { link.cut('#').1 else "" }

// The link that the page copied, as an address for a tab to visit.
pub fn copied_address(tab: BrowserTab) -> Text {
  "/#" + fragment_of(tab.copied() else panic("nothing was copied"))
}

// The bytes of the picture that the page saves. The keyboard leaves a stroke in hand.
pub fn saved(tab: BrowserTab, by_keyboard: Bool = false) -> List<u8> {
  before = tab.downloads().size
  if by_keyboard { tab.press_in("Save a picture", "enter") } else { tab.click("Save a picture") }

  // The browser encodes the picture in real time, and not by the test's clock, so this keeps
  // asking.
  while tab.downloads().size == before { wait(20ms) }
  file = tab.downloads().last() else panic("nothing was saved")
  expect file.name == "gathered-sunlight.png"
  file.body
}
