// The three crowds that have ordered ahead, and when each wants its suya.
import random
import ../rules/books { Order }
import ../rules/grid { Cell, Point, ticks_per_second }
import ../rules/ground { Ground }
import ../rules/routes { Routes }
import ./plan { Plan }
import ./venues { Venue }

// Half an hour on the clock passes in half a minute, and 4 am is twelve of them after 10 pm.
const half_hour = 30 * ticks_per_second
const latest_due = 12

// The meat carries the cart about 1,100 steps of a route, and busy trade rolls it 95 in half an
// hour. These leave some over for winding, and for serving the crowd once it's there.
const longest_tour = 850
const steps_per_half_hour = 95
const half_hours_to_serve = 3

// A way to the beach that calls on three crowds, from west to east, and how many steps it takes.
data Tour { orders: List<Order>, steps: Int }

// Any three will do that the cart has the meat and the time to call on. They're sorted by when
// they fall due, and have their own random numbers, so that they change nothing else in the city.
pub fn choose(seed: u32, plan: Plan, ground: Ground) -> List<Order> {
  candidates = plan.venues[1..]
  routes = candidates.map(venue => Routes.complete(ground, venue.middle().cell()))
  var tours = List<Tour>(), rng = random.stream(seed, 3)
  for c in 0..candidates.size {
    for b in 0..c {
      for a in 0..b { tours.push(Tour([a, b, c], candidates, routes, plan)) }
    }
  }

  tours.retain(tour => tour.orders.any(order => order.occasion is :bus_park | :wedding | :football))
  rng.shuffle(edit tours)
  chosen = tours.min_by(tour => max(tour.steps, longest_tour)) else panic("there are no tours")
  chosen.orders
}

fn Tour.new(calls: [Int], venues: [Venue], routes: [Routes], plan: Plan) -> Tour {
  var orders = List<Order>(), steps = 0, due = 0, at = Point.near(plan.start).cell()
  for k, call in calls {
    steps += steps_from(at, routes[call])
    at = routes[call].goal
    wanted = steps.ceil_div(steps_per_half_hour) + half_hours_to_serve
    due = min(max(wanted, due + 1), latest_due - (calls.size - 1 - k))
    orders.push(Order { occasion: venues[call].occasion, due: due * half_hour })
  }

  Tour { orders, steps: steps + steps_from(plan.landing().cell(), routes[calls[calls.size - 1]]) }
}

fn steps_from(cell: Cell, routes: Routes) -> Int {
  routes.distance(cell) else panic("a square is walled off")
}
