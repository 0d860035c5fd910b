// How far each cell is from the nearest building. It's negative inside one.
import shading { Vec2 }
import ../rules/grid { Cell, Point, cell_count, columns }
import ./plan { Plan, beach_x }
import ./venues

// Clearances are exact to this depth inside a block.
const depth: F32 = 6

pub fn measure(plan: Plan) -> List<F32> {
  var clearance = List.filled_by(cell_count, cell => max(grid.center(cell).x - beach_x, -depth))
  for street in plan.streets {
    reach = (street.to - street.from).abs() / 2 + street.half_width + depth
    for cell in cells_near(street.from.mix(street.to, 0.5), reach) {
      clearance[cell] = max(clearance[cell], -street.distance_to(grid.center(cell)))
    }
  }

  for venue in plan.venues {
    for cell in cells_near(venue.center, venues.half_size + depth) {
      clearance[cell] = max(clearance[cell], -venue.distance_to(grid.center(cell)))
    }
  }

  clearance
}

// The cells that are within `reach` of a place each way.
pub fn cells_near(place: Vec2, reach: Vec2) -> List<Cell> {
  (first, last) = (Point.near(place - reach).cell(), Point.near(place + reach).cell())
  var cells = List<Cell>()
  for row in first / columns..=last / columns {
    for column in first % columns..=last % columns { cells.push(row * columns + column) }
  }

  cells
}
