// A whole city, as it is when the night begins.
import random
import shading { vec2 }
import ../rules/books { Order }
import ../rules/grid { Point }
import ../rules/ground { Ground }
import ../rules/routes { Routes }
import ../rules/stall { stock }
import ./clearance
import ./orders
import ./people { Person }
import ./plan { Plan, shore_x }

// Whatever the seed, there are thirty thousand people, which is enough to buy all the meat, and
// none of them is walled off from the grill.
pub type City {
  pub readonly seed: u32,
  pub readonly plan: Plan,
  pub readonly clearance: List<F32>,
  pub readonly ground: Ground,
  pub readonly start: Point,
  pub readonly people: List<Person>,
  pub readonly orders: List<Order>,
  to_start: Routes,
}
  claim @people.size == 30_000 and @people.size >= stock
  claim @to_start.goal == @start.cell() and @to_start.are_walkable(@ground)
  claim every person in @people { @to_start.reaches(person.spot.cell()) }

pub fn City.new(seed: u32) -> City {
  var rng = random.new(seed)
  plan = Plan(edit rng)
  room = clearance.measure(plan)
  ground = open_ground(plan, room)
  start = Point.near(plan.start)
  to_start = Routes.complete(ground, start.cell())
  everyone = people.gather(plan, ground, to_start, edit rng)
  ordered = orders.choose(seed, plan, ground)
  City { seed, plan, clearance: room, ground, start, people: everyone, orders: ordered, to_start }
}

fn open_ground(plan: Plan, room: [F32]) -> Ground {
  var ground = Ground(place => room[Point.near(place).cell()] > 0 and place.x < shore_x(place.y))
  for prop in plan.venues.flat_map(venue => venue.props) {
    if prop.kind.footing != :solid { continue }
    for cell in clearance.cells_near(prop.plot.center, vec2(1, 1) * prop.plot.half_size.length()) {
      if prop.plot.distance_to(grid.center(cell)) < 0 { ground.open[cell] = false }
    }
  }

  ground
}
