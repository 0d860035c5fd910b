// The shortest ways through the streets to one place. They're found by a breadth-first search that
// only spreads as far as it's asked to.
import shading { Vec2 }
import ./grid { Cell, cell_count, columns }
import ./ground { Ground }

const unknown = -1

// `found` has the cells in the order that they were reached, and the search has looked round the
// first `searched` of them.
pub type Routes { pub readonly goal: Cell, distances: List<Int>, found: List<Cell>, searched: Size }
  where distances.size == cell_count
  claim @distances[@goal] == 0
  claim every cell in @found { @distances[cell] >= 0 }

// Each cell that has a route, but for the goal, is open and is beside one that's a step nearer. So
// it's joined to the goal by open ground.
pub spec fn Routes.are_walkable(self, ground: Ground) -> Bool {
  every cell: Cell {
    if @reaches(cell) and cell != @goal {
      ground.open[cell] and @distances[cell] > 0 and @has_step_from(cell)
    }
  }
}

spec fn Routes.has_step_from(self, cell: Cell) -> Bool {
  nearer = @distances[cell] - 1
  (cell % columns > 0 and @distances[cell - 1] == nearer)
    or (cell % columns < columns - 1 and @distances[cell + 1] == nearer)
    or (cell >= columns and @distances[cell - columns] == nearer)
    or (cell + columns < cell_count and @distances[cell + columns] == nearer)
}

pub fn Routes.new(goal: Cell) -> Routes {
  var distances = List.filled(cell_count, unknown)
  distances[goal] = 0
  Routes { goal, distances, found: [goal], searched: 0 }
}

// The routes from everywhere that has one.
pub fn Routes.complete(ground: Ground, goal: Cell) -> Routes {
  claim result.goal == goal and result.are_walkable(ground)

  var routes = Routes(goal)
  while routes.searched < routes.found.size { routes.spread(ground) }
  routes
}

// Searches until it has a route from this cell, or knows that there's none.
pub fn Routes.extend_to(edit self, ground: Ground, cell: Cell) {
  while not @reaches(cell) and @searched < @found.size { @spread(ground) }
}

fn Routes.spread(edit self, ground: Ground) {
  claim @goal == old @goal
  claim if (old self).are_walkable(ground) { @are_walkable(ground) }

  cell = @found[@searched]
  @searched += 1
  for next in neighbors(cell) {
    if ground.open[next] and @distances[next] == unknown {
      @distances[next] = @distances[cell] + 1
      @found.push(next)
    }
  }
}

// The cells that share a side with this one. At the edge of town, it stands in for a missing one.
fn neighbors(cell: Cell) -> [Cell; 4] {
  [
    if cell % columns > 0 { cell - 1 } else { cell },
    if cell % columns < columns - 1 { cell + 1 } else { cell },
    if cell >= columns { cell - columns } else { cell },
    if cell < cell_count - columns { cell + columns } else { cell },
  ]
}

pub fn Routes.reaches(self, cell: Cell) -> Bool { @distances[cell] != unknown }

pub fn Routes.distance(self, cell: Cell) -> Int? {
  if @reaches(cell) { @distances[cell] } else { none }
}

// The next cell on the way. Of two that are as good, it's the one nearer the goal as the crow
// flies.
fn Routes.next(self, cell: Cell) -> Cell? {
  var best: Cell? = none
  for next in neighbors(cell) {
    if not @reaches(next) or @distances[next] >= @distances[cell] { continue }
    if best is some(other) and @crow_flight(other) <= @crow_flight(next) { continue }
    best = next
  }

  best
}

fn Routes.crow_flight(self, cell: Cell) -> F32 {
  (grid.center(cell) - grid.center(@goal)).length_squared()
}

// The places on the way to the goal, beginning with this cell's, for up to `most_steps` steps.
pub fn Routes.path(self, from: Cell, most_steps: Int = cell_count) -> List<Vec2> {
  var cell = from, places: List<Vec2> = [grid.center(from)]
  for _ in 0..most_steps {
    cell = @next(cell) else break
    places.push(grid.center(cell))
  }

  places
}

// Which way to set off along a path, cutting as many of its corners as can be seen past.
pub fn heading_along(ground: Ground, from: Vec2, path: [Vec2]) -> Vec2 {
  var ahead = path.size - 1
  while ahead > 1 and not ground.can_see(from, path[ahead]) { ahead = ahead * 2 / 3 }
  (path[ahead] - from).normalize_or_zero()
}
