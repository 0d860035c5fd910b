// The houses and trees that fill the blocks. They're only for show, since a whole block is solid.
import random { Rng }
import shading { Vec2, direction, vec2 }
import ../rules/cell_set { CellSet }
import ../rules/grid { Point, columns, rows }
import ./city { City }
import ./clearance { cells_near }
import ./plan { Street, beach_x }
import ./shapes { Plot, between, scatter }

pub data Tree { place: Vec2, radius: F32 }

pub type Compounds {
  pub readonly houses: List<Plot> = [],
  pub readonly trees: List<Tree> = [],
  built_on: CellSet,
}

pub fn Compounds.new(city: City, edit rng: Rng) -> Compounds {
  var compounds = Compounds { built_on: CellSet() }
  for street in city.plan.streets { compounds.line_street(city, street, edit rng) }
  for _ in 0..9_000 { compounds.try_back_house(city, edit rng) }
  for _ in 0..9_000 { compounds.try_tree(city, edit rng) }
  for _ in 0..14_000 { compounds.try_bush(edit rng) }
  compounds.houses.sort_by(house => house.center.y)
  compounds
}

fn Compounds.line_street(edit self, city: City, street: Street, edit rng: Rng) {
  span = street.to - street.from
  for k in 0..40 {
    half_size = house_size(edit rng)
    setback = (street.half_width + half_size.y + 1.7) * if k % 2 == 0 { 1 } else { -1 }
    center = street.from + span * (F32(k) / 40) + span.normalize_or_zero().perpendicular() * setback
    @try_house(city, Plot { center, half_size, angle: span.y.atan2(span.x) })
  }
}

fn Compounds.try_back_house(edit self, city: City, edit rng: Rng) {
  angle = between(edit rng, -0.15, 0.15) + if rng.chance(0.4) { 1.57 } else { 0 }
  @try_house(city, Plot { center: anywhere(edit rng), half_size: house_size(edit rng), angle })
}

fn house_size(edit rng: Rng) -> Vec2 { vec2(4, 2.7) + scatter(edit rng, vec2(1.5, 0.7)) }

fn anywhere(edit rng: Rng) -> Vec2 {
  vec2(columns, rows) / 2 + scatter(edit rng, vec2(columns, rows) / 2)
}

fn Compounds.try_house(edit self, city: City, plot: Plot) {
  if not @is_vacant(city, plot.center) { return }
  cells =
    cells_near(plot.center, vec2(7, 7)).filter(cell => plot.distance_to(grid.center(cell)) < 0.6)
  if not cells.all(cell => @is_vacant(city, grid.center(cell))) { return }
  for cell in cells { @built_on.add(cell) }
  @houses.push(plot)
}

fn Compounds.try_tree(edit self, city: City, edit rng: Rng) {
  place = anywhere(edit rng)
  if not @is_vacant(city, place) or city.clearance[Point.near(place).cell()] > -2 { return }
  for cell in cells_near(place, vec2(3, 3)) { @built_on.add(cell) }
  @trees.push(Tree { place, radius: between(edit rng, 1.8, 3.2) })
}

// Beyond the edge of town there's only bush.
fn Compounds.try_bush(edit self, edit rng: Rng) {
  middle = vec2(columns, rows) / 2
  place = middle + scatter(edit rng, middle + 60)
  if shapes.to_box(place - middle, middle, 0) < 0 or place.x > beach_x - 3 { return }
  @trees.push(Tree { place, radius: between(edit rng, 2.2, 4.2) })
}

fn Compounds.is_vacant(self, city: City, place: Vec2) -> Bool {
  cell = Point.near(place).cell()
  city.clearance[cell] < -0.8 and not @built_on.has(cell)
}
