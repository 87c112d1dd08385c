// A coarse map of how unwelcome a new mirror would be at each place on the floor.
import ./plane { Point, point }
import ./vault

const cells = 50
const cell_width = 2.0 * vault.radius / F64(cells)

pub type Crowding { costs: List<F64> }

// The middle is where people draw, so it's costly even while it's empty.
pub fn Crowding.new() -> Crowding {
  Crowding {
    costs: List.filled_by(cells * cells, i => {
      max(1.0 - center_of(i % cells, i / cells).length() / (0.85 * vault.radius), 0.0) * 6.0
    }),
  }
}

// Raises the cost at a place to at least `cost`, falling off to nothing `reach` away.
pub fn Crowding.reserve(edit self, place: Point, reach: F64, cost: F64) {
  for row in cell_of(place.y - reach)..=cell_of(place.y + reach) {
    for column in cell_of(place.x - reach)..=cell_of(place.x + reach) {
      nearness = 1.0 - plane.distance(place, center_of(column, row)) / reach
      @costs[row * cells + column] = max(@costs[row * cells + column], cost * nearness)
    }
  }
}

pub fn Crowding.at(self, place: Point) -> F64 {
  @costs[cell_of(place.y) * cells + cell_of(place.x)]
}

fn cell_of(coordinate: F64) -> Int {
  ((coordinate + vault.radius) / cell_width).to_int_clamped(0, cells - 1)
}

fn center_of(column: Int, row: Int) -> Point {
  point(F64(column) + 0.5, F64(row) + 0.5) * cell_width - vault.radius
}
