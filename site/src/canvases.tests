// Reads the stage's canvases, for the page tests. Places are in the vault's units.
import test_tabs { BrowserTab, TestColor, css }
import ./plane { Point, point }

// A case is named for its canvas's id. Those of light cover the floor, and the others the stage.
pub table Canvas | units_across: F64 {
  stones         | 1170.0
  fittings       | 1170.0
  light          | 1000.0
  trail          | 1000.0
  marks          | 1170.0
}

pub fn Canvas.target(self) -> Text { css("#{@name}") }

pub fn colors_on(tab: BrowserTab, canvas: Canvas, places: [Point]) -> List<TestColor> {
  width = tab.bounding_box(canvas.target()).width
  places.map(place => {
    pixel = (place / canvas.units_across + 0.5) * width
    tab.color_at(canvas.target(), pixel.x, pixel.y)
  })
}

pub fn color_on(tab: BrowserTab, canvas: Canvas, place: Point) -> TestColor {
  colors_on(tab, canvas, [place])[0]
}

// A place, with this many others above it and as many below.
pub fn across(place: Point, each_way: Size, apart: F64 = 1.0) -> List<Point> {
  List.filled_by(2 * each_way + 1, i => place + point(0, F64(i - each_way) * apart))
}

// How red the drawing's light is at a place, from 0 to 255. A caustic is only a pixel wide, so this
// takes the brightest of a few, from just above the place to just below it.
pub fn brightness_at(tab: BrowserTab, place: Point) -> Int {
  units_a_pixel = 1000.0 / tab.bounding_box(Canvas.light.target()).width
  colors_on(tab, :light, across(place, 4, apart: 0.6 * units_a_pixel)).map(color => color.r).max()
    else 0
}

// The light from 5 units above a place to 5 below, of the drawing and of a half-drawn stroke.
fn lights_across(tab: BrowserTab, place: Point) -> List<TestColor> {
  [Canvas.light, Canvas.trail]
    .filter(canvas => tab.count(canvas.target()) == 1)
    .flat_map(canvas => colors_on(tab, canvas, across(place, 5)))
}

// The light is bright gold, which can be all but white in the middle of a line.
pub fn shines(tab: BrowserTab, place: Point) -> Bool {
  lights_across(tab, place).any(color => color.r > 220 and color.r >= color.g > color.b)
}

pub fn is_dark(tab: BrowserTab, place: Point) -> Bool {
  lights_across(tab, place).all(color => color.r == 0)
}

pub fn is_chalked(tab: BrowserTab, place: Point) -> Bool {
  color = color_on(tab, :marks, place)
  color.a > 100 and color.b > color.r > 200
}

pub fn is_warning(color: TestColor) -> Bool {
  color == TestColor { r: 255, g: 107, b: 107, a: 255 }
}

// A canvas of light shows just these pixels at each (column, row), on a film of this size.
pub fn expect_cells(tab: BrowserTab, canvas: Canvas, cells: [(Int, Int)], pixels: [u8], size: Int) {
  middles = cells.map(((x, y)) => (point(F64(x), F64(y)) + 0.5) * (1000.0 / F64(size)) - 500.0)
  for i, shown in colors_on(tab, canvas, middles) {
    (column, row) = cells[i]
    wanted = pixels[(row * size + column) * 4..][..4].map(byte => Int(byte))
    expect (cells[i], [shown.r, shown.g, shown.b, shown.a][..]) == (cells[i], wanted[..])
  }
}
