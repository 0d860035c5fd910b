// Places and time. The town is a grid of cells, each a meter wide. The rules keep places in
// whole numbers, so that they can be proved. A Vec2 is always measured in cells.
import shading { Vec2, vec2 }

pub const ticks_per_second = 60

pub const columns = 576
pub const rows = 320
pub const cell_count = columns * rows

// A Point counts this many units to a cell.
pub const cell_size = 1024
pub const half_cell = cell_size / 2

pub type Cell = Int where 0 <= it < cell_count
pub type X = Int where 0 <= it < columns * cell_size
pub type Y = Int where 0 <= it < rows * cell_size
pub data Point { x: X, y: Y }

// Nothing moves more than half a cell each way in a tick, so nothing can jump over a cell.
pub type Stride = Int where -half_cell <= it <= half_cell
pub data Step { x: Stride, y: Stride }

pub fn seconds(ticks: Int) -> F32 { F32(ticks) / ticks_per_second }

pub fn is_in_town(place: Vec2) -> Bool { 0 <= place.x < columns and 0 <= place.y < rows }

// How far it is to the north or the south edge, where the beach ends. It's negative beyond them.
pub fn distance_to_an_end(place: Vec2) -> F32 { min(place.y, rows - place.y) }

// The nearest point that's inside the town.
pub fn Point.clamped(x: Int, y: Int) -> Point {
  Point { x: x.clamp(0, columns * cell_size - 1), y: y.clamp(0, rows * cell_size - 1) }
}

pub fn Point.near(place: Vec2) -> Point { Point.clamped(units(place.x), units(place.y)) }

fn units(cells: F32) -> Int { (cells * cell_size).to_int_clamped(-1_000_000, 1_000_000) }

pub fn Point.place(self) -> Vec2 { vec2(F32(@x) / cell_size, F32(@y) / cell_size) }

pub fn Point.cell(self) -> Cell {
  claim 0 <= @x - result % columns * cell_size < cell_size
  claim 0 <= @y - result / columns * cell_size < cell_size

  @y / cell_size * columns + @x / cell_size
}

pub fn Point.distance_to(self, other: Point) -> F32 { (other.place() - @place()).length() }

// Whether the other point is within half a cell each way.
pub fn Point.touches(self, other: Point) -> Bool {
  claim result
    == (2 * max(max(@x - other.x, other.x - @x), max(@y - other.y, other.y - @y)) <= cell_size)

  (@x - other.x).abs() <= half_cell and (@y - other.y).abs() <= half_cell
}

// The nearest point to this one that touches the other.
pub fn Point.beside(self, other: Point) -> Point {
  Point.clamped(
    @x.clamp(other.x - half_cell, other.x + half_cell),
    @y.clamp(other.y - half_cell, other.y + half_cell),
  )
}

// Whether any of the cell is within half a cell of this point, each way.
pub fn Point.covers(self, cell: Cell) -> Bool {
  -half_cell <= @x - cell % columns * cell_size < cell_size + half_cell
    and -half_cell <= @y - cell / columns * cell_size < cell_size + half_cell
}

pub fn center(cell: Cell) -> Vec2 { vec2(F32(cell % columns) + 0.5, F32(cell / columns) + 0.5) }

// As much of this offset as fits in one step, in the same direction.
pub fn Step.along(offset: Vec2) -> Step {
  scale = 0.5 / max(max(offset.x.abs(), offset.y.abs()), 0.5)
  Step {
    x: units(offset.x * scale).clamp(-half_cell, half_cell),
    y: units(offset.y * scale).clamp(-half_cell, half_cell),
  }
}
