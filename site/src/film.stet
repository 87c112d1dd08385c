// Adds up the light that rays leave on the floor. A ray is equally bright along its whole length,
// so a place glows only if many rays cross it.
import ./plane { Point }
import ./rays { Ray }
import ./vault

// A square of cells that just covers the vault, `size` along each side. Light is measured for each
// unit of floor, so the size changes how sharp a picture is, and not how bright.
pub type Film { pub readonly size: Size, cells: List<F32> }

pub fn Film.new(size: Size) -> Film { Film { size, cells: List.filled(size * size, F32(0.0)) } }

fn Film.scale(self) -> F64 { F64(@size) / (2.0 * vault.radius) }

// Whole numbers are the middles of cells.
fn Film.position_of(self, place: Point) -> Point { (place + vault.radius) * @scale() - 0.5 }

// This is the only way to put light on a film.
pub fn Film.expose(edit self, ray: Ray) {
  (from, to) = (@position_of(ray.bounce.at), @position_of(ray.end()))
  way = ray.bounce.outgoing
  light = ray.light * @scale() / max(way.x.abs(), way.y.abs())
  if way.x.abs() >= way.y.abs() {
    @streak(from.x, to.x, from.y, way.y / way.x, 1, @size, light)
  } else {
    @streak(from.y, to.y, from.x, way.x / way.y, @size, 1, light)
  }
}

// Walks a cell at a time along the ray's main axis, and shares its light between the two cells that
// it passes between. A step along that axis moves `along` in the list, and one across it `across`.
fn Film.streak(
  edit self,
  from: F64,
  to: F64,
  offset: F64,
  slope: F64,
  along: Size,
  across: Size,
  light: F64,
) {
  first = min(from, to).ceil().to_int_clamped(0, @size)
  end = max(from, to).ceil().to_int_clamped(0, @size)
  edge = F64(@size - 1)
  for step in first..end {
    side = offset + (F64(step) - from) * slope
    if not (0.0 <= side < edge) { continue }
    lane = side.to_int_clamped(0, @size)
    further = (side - F64(lane)) * light
    cell = step * along + lane * across
    @cells[cell] += F32(light - further)
    @cells[cell + across] += F32(further)
  }
}

// Fills four bytes for each cell, which are red, green, blue and opacity. Every cell's light is
// multiplied by the same `gain`, and no light gives black.
pub fn Film.develop(self, gain: F64, edit pixels: [u8]) {
  require pixels.size == @cells.size * 4

  shades_a_unit = gain * F64(shades) / white
  for i, light in @cells {
    shade = (F64(light) * shades_a_unit).to_int_clamped(0, shades - 1) * 3
    pixels[i * 4] = palette[shade]
    pixels[i * 4 + 1] = palette[shade + 1]
    pixels[i * 4 + 2] = palette[shade + 2]
    pixels[i * 4 + 3] = 255
  }
}

// An eye adapts to a brighter room, which keeps a busy drawing from washing out.
pub fn gain_for(total_light: F64) -> F64 { (165.0 / max(total_light, 110.0)).pow(0.55) }

// Any more light than this looks no whiter.
const white = 2.5
const shades = 2048

// As in a photograph, red fills up first and blue last, so faint light is amber and strong light is
// white. This has those three bytes for each shade.
const palette: List<u8> = List.filled_by(shades, shade => shade).flat_map(shade => {
  light = F64(shade) / F64(shades) * white
  [tone(light, 0.62, 2.6), tone(light, 0.38, 1.5), tone(light, 0.17, 0.6)]
})

// The square keeps the floor dark where only a few rays cross it.
fn tone(light: F64, linear: F64, square: F64) -> u8 {
  exposure = linear * light + square * light * light
  u8((255.0 * (1.0 - (-exposure).exp())).round().to_int_clamped(0, 255))
}
