// What stops the air: the buildings, and the people who are standing in line.
import ./cell_set { CellSet }
import ./grid { Cell, Point, Step, half_cell }
import ./ground { Ground }

// Everyone in line fills each cell that's within half a cell of them.
pub type Walls { pub readonly ground: Ground, pub readonly line: List<Point>, filled: CellSet }
  claim every person in @line { covers(@filled, person) }

spec fn covers(cells: CellSet, person: Point) -> Bool {
  every point: Point {
    if point.touches(person) { cells.has(point.cell()) }
  }
}

pub fn Walls.new(take ground: Ground) -> Walls { Walls { ground, line: [], filled: CellSet() } }

pub fn Walls.set_line(edit self, line: [Point]) {
  claim @line == line and @ground == old @ground

  @line = line
  @filled.clear()
  for person in line { fill_around(edit @filled, person) }
}

fn fill_around(edit cells: CellSet, person: Point) {
  claim covers(cells, person)
  claim every cell: Cell {
    if (old cells).has(cell) { cells.has(cell) }
  }

  cells.add(Point.clamped(person.x - half_cell, person.y - half_cell).cell())
  cells.add(Point.clamped(person.x + half_cell, person.y - half_cell).cell())
  cells.add(Point.clamped(person.x - half_cell, person.y + half_cell).cell())
  cells.add(Point.clamped(person.x + half_cell, person.y + half_cell).cell())
}

pub fn Walls.is_clear(self, point: Point) -> Bool {
  claim if result { @ground.is_open(point) }
  claim if result {
    every person in @line { not point.touches(person) }
  }

  cell = point.cell()
  @ground.open[cell] and not @filled.has(cell)
}

// Whether a point is on the way from one place to another, which goes across and then down.
pub spec fn is_on_the_way(point: Point, from: Point, to: Point) -> Bool {
  (point.y == from.y and min(from.x, to.x) <= point.x <= max(from.x, to.x))
    or (point.x == to.x and min(from.y, to.y) <= point.y <= max(from.y, to.y))
}

pub spec fn Walls.is_way_clear(self, from: Point, to: Point) -> Bool {
  every point: Point {
    if is_on_the_way(point, from, to) { @is_clear(point) }
  }
}

// Where air ends up that's blown this step. It never moves on a diagonal, so it can't slip between
// two cells that only meet at a corner.
pub fn Walls.slide(self, from: Point, step: Step) -> Point {
  spec wanted = Point.clamped(from.x + step.x, from.y + step.y)

  claim if @is_clear(from) { @is_way_clear(from, result) }
  claim if @is_way_clear(from, wanted) { result == wanted }

  across = Point.clamped(from.x + step.x, from.y)
  corner = if @is_clear(across) { across } else { from }
  down = Point.clamped(corner.x, corner.y + step.y)
  if @is_clear(down) { down } else { corner }
}
