// A town's plan: crooked streets between a lattice of junctions, some of which open into squares.
// The grill starts in the west, and the far side is the lagoon's beach in the east.
import random { Rng }
import shading { Vec2, sin, vec2 }
import ../rules/grid { Point }
import ./shapes { between, scatter }
import ./venues { Occasion, Venue }

const junctions_across = 11
const junctions_down = 6
const junction_count = junctions_across * junctions_down

pub const beach_x: F32 = 538

pub fn shore_x(y: F32) -> F32 { 556 + sin(y * 0.045) * 3 + sin(y * 0.13) }

pub data Street { from: Vec2, to: Vec2, half_width: F32, is_paved: Bool }
pub data Plan { start: Vec2, streets: List<Street>, venues: List<Venue> }

// Two neighboring junctions, by their numbers, which count along each row in turn.
type Link = (Int, Int)

pub fn Plan.new(edit rng: Rng) -> Plan {
  squares = choose_squares(edit rng)
  places = List.filled_by(junction_count, junction => {
    regular = vec2(25 + F32(column(junction)) * 52, 35 + F32(row(junction)) * 50)
    if squares.has(junction) { regular } else { regular + scatter(edit rng, vec2(6, 7)) }
  })

  var occasions = List.filled_by(squares.size, k => Occasion.all[k])
  rng.shuffle(edit occasions)
  venues = List.filled_by(squares.size, k => Venue(occasions[k], places[squares[k]], edit rng))

  // The first crowd is always just round the first corner.
  corner = squares[0] + if row(squares[0]) < 3 { junctions_across } else { -junctions_across }
  var streets = List<Street>()
  for (a, b) in choose_links(squares, [(corner - 1, corner), (corner, squares[0])], edit rng) {
    is_paved =
      (row(a) == row(corner) and row(b) == row(corner)) or (column(a) == 5 and column(b) == 5)
    streets.extend(crooked_street(places[a], places[b], is_paved, edit rng))
  }

  Plan { start: streets[0].from.mix(streets[0].to, 0.5), streets, venues }
}

// A place on the beach that's beside the last crowd, where any meat that's left can be sold.
pub fn Plan.landing(self) -> Point {
  Point.near(vec2(beach_x + 8, @venues[@venues.size - 1].center.y))
}

fn column(junction: Int) -> Int { junction % junctions_across }
fn row(junction: Int) -> Int { junction / junctions_across }

// The squares go from west to east, and zigzag so that they don't run into each other.
fn choose_squares(edit rng: Rng) -> List<Int> {
  var squares = List<Int>(), last_row = -9
  for across in [1, 2, 3, 4, 6, 7, 8, 9] {
    var down = rng.between(1, 4)
    while (down - last_row).abs() < 2 { down = rng.between(1, 4) }
    squares.push(down * junctions_across + across)
    last_row = down
  }

  squares
}

// Takes every link that joins two parts of town that are still apart, and most of the others. A
// square's links come last and are taken less often, so it has few gates.
fn choose_links(squares: [Int], required: [Link], edit rng: Rng) -> List<Link> {
  var others = all_links().filter(((a, b)) => not required.has((a, b)) and not required.has((b, a)))
  rng.shuffle(edit others)
  others.sort_by(link => is_gate(link, squares))

  var parts = List.filled_by(junction_count, junction => junction), chosen = List<Link>()
  for link in required + others {
    (kept, merged) = (parts[link.0], parts[link.1])
    is_wanted = required.has(link) or rng.chance(if is_gate(link, squares) { 0.5 } else { 0.75 })
    if kept == merged and not is_wanted { continue }
    parts = parts.map(part => if part == merged { kept } else { part })
    chosen.push(link)
  }

  chosen
}

fn is_gate(link: Link, squares: [Int]) -> Bool { squares.has(link.0) or squares.has(link.1) }

// The last column is on the beach, so it needs no streets of its own.
fn all_links() -> List<Link> {
  var links = List<Link>()
  for junction in 0..junction_count {
    if column(junction) == junctions_across - 1 { continue }
    links.push((junction, junction + 1))
    if row(junction) < junctions_down - 1 { links.push((junction, junction + junctions_across)) }
  }

  links
}

fn crooked_street(from: Vec2, to: Vec2, is_paved: Bool, edit rng: Rng) -> [Street; 2] {
  bend = from.mix(to, 0.5) + scatter(edit rng, vec2(3.5, 3.5))
  half_width = if is_paved { 7.5 } else { between(edit rng, 4.8, 6.2) }
  [Street { from, to: bend, half_width, is_paved }, Street { from: bend, to, half_width, is_paved }]
}

pub fn Street.distance_to(self, place: Vec2) -> F32 {
  shapes.to_segment(place, @from, @to) - @half_width
}
