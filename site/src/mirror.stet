// A mirror is a thin strip of flat facets, silvered on one side.
import ./plane { Direction, Point }
import ./screen { Screen }
import ./sun
import ./vault

// `line` has the corners between the facets. A mirror knows nothing of the arc that it was made
// for. Its screen hangs at its own height, so no other mirror's light meets that.
pub type Mirror {
  pub readonly line: List<Point>,
  pub readonly fits: Bool,
  pub readonly facets: List<Facet>,
  pub readonly noon_light: F64,
  pub readonly screen: Screen? = none,
}
  claim @fits == @line.all(corner => vault.holds(corner))
  claim @fits or @screen is none
  claim every facet in @facets { is_step_of(facet, @line) }

spec fn is_step_of(facet: Facet, line: [Point]) -> Bool {
  any i in 1..line.size {
    identical(facet.from, line[i - 1]) and identical(facet.to, line[i])
  }
}

// `normal` points out of the silvered side. `area` is how much light the facet catches when it
// faces the sun squarely.
pub type Facet {
  pub readonly from: Point,
  pub readonly to: Point,
  pub readonly normal: Direction,
  pub readonly area: F64,
}
  claim is_square_to(@to - @from, @normal)

// To within 1e-12 radians.
spec fn is_square_to(step: Point, normal: Direction) -> Bool {
  step.dot(normal.vector()).abs() <= 1e-12 * step.length()
}

// A mirror along `line` that catches this much light at noon. The strip is cut taller where it's
// narrow, so that each facet catches an equal share.
pub fn Mirror.new(take line: List<Point>, light: F64) -> Mirror {
  claim identical(result.line, old line) and result.screen is none

  noon = sun.light_direction(sun.noon).vector()
  var facets = List<Facet>()
  for i in 1..line.size {
    normal = normal_of(line[i] - line[i - 1], noon) else continue
    share = light / F64(line.size - 1)
    area = share / max(-normal.vector().dot(noon), 0.01)
    facets.push(Facet { from: line[i - 1], to: line[i], normal, area })
  }

  fits = line.all(corner => vault.holds(corner))
  Mirror { line, fits, facets, noon_light: light }
}

pub fn Mirror.with_screen(take self, plate: Screen) -> Mirror {
  proved require @fits
  claim identical(result, Mirror { ..old self, screen: plate })

  Mirror { ..self, screen: plate }
}

// The direction that's square to a step, on the side that the sunlight strikes.
fn normal_of(step: Point, sunlight: Point) -> Direction? {
  claim if result is some(normal) { is_square_to(step, normal) }

  across = step.perpendicular()
  Direction.of(if across.dot(sunlight) < 0.0 { across } else { -across })
}

pub fn Facet.middle(self) -> Point { @from.mix(@to, 0.5) }

// How much light the facet catches, which is none if the sun is behind it.
pub fn Facet.light_caught(self, sunlight: Direction) -> F64 {
  @area * max(-@normal.vector().dot(sunlight.vector()), 0.0)
}
