// Which cells are open to the sky, and which are built on.
import shading { Vec2 }
import ./grid { Point, Step, cell_count }

pub data Ground { open: List<Bool> } where open.size == cell_count

pub fn Ground.new(is_open: fn(Vec2) -> Bool) -> Ground {
  Ground { open: List.filled_by(cell_count, cell => is_open(grid.center(cell))) }
}

pub fn Ground.is_open(self, point: Point) -> Bool { @open[point.cell()] }

// Where a person ends up who takes this step. It's taken across and then down, so that someone who
// meets a building slides along it.
pub fn Ground.walk(self, from: Point, step: Step) -> Point {
  claim result.touches(from)
  claim result == from or @is_open(result)

  across = Point.clamped(from.x + step.x, from.y)
  corner = if @is_open(across) { across } else { from }
  down = Point.clamped(corner.x, corner.y + step.y)
  if @is_open(down) { down } else { corner }
}

// How far someone at `from` can see along a direction of length 1, up to `limit` cells. People walk
// where they can see, so this doesn't look between two buildings that meet at a corner. Nor does it
// look out of town, where nobody can walk, which is what turns the line at the ends of the beach.
pub fn Ground.sight(self, from: Vec2, direction: Vec2, limit: F32) -> F32 {
  @look(from, direction, limit, :blocks_the_view)
}

// The same, but a street or the beach that reaches the edge of town is seen to go on beyond it.
// It's for planning a walk that will be cut short at the edge.
pub fn Ground.sight_past_the_edge(self, from: Vec2, direction: Vec2, limit: F32) -> F32 {
  @look(from, direction, limit, :is_seen_past)
}

type Edge = blocks_the_view | is_seen_past

// Followers look ahead all the time, so this is inlined, and `edge` then costs nothing.
inline fn Ground.look(self, from: Vec2, direction: Vec2, limit: F32, edge: Edge) -> F32 {
  var seen: F32 = 0
  var last = Point.near(from)
  while seen < limit {
    place = from + direction * (seen + 0.5)
    if edge == :blocks_the_view and not grid.is_in_town(place) { return seen }
    next = Point.near(place)
    if not @is_open(next) or not @is_open(Point { x: next.x, y: last.y }) { return seen }
    (seen, last) = (seen + 0.5, next)
  }

  limit
}

pub fn Ground.can_see(self, from: Vec2, to: Vec2) -> Bool {
  distance = (to - from).length()
  @sight(from, (to - from).normalize_or_zero(), distance) >= distance - 0.5
}
