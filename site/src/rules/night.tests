import shading { Vec2, vec2 }
import ./ground { Ground }
import ./helpers { customers_at, run_seconds, step_with_no_gap }

// ## Setting a night up
// Only this file can write a night's fields, so other files' tests do that through these.

// Nobody is about, so the only customers are those that a test adds.
pub fn deserted_night(city: City, ground: Ground, cart: Cart) -> Night {
  var night = Night(city)
  (night.walls, night.crowd, night.cart) = (Walls(ground), Crowd([]), cart)
  night
}

// It's deserted, and the cart faces east.
pub fn night_on(ground: Ground, grill: Vec2) -> Night {
  deserted_night(City(1), ground, Cart(Point.near(grill), vec2(1, 0)))
}

pub fn skip_to(edit night: Night, tick: Size) { night.now = tick }

pub fn replace_orders(edit night: Night, orders: [Order]) { night.books = Books(orders) }

// Its first order is being rushed, whoever is in line.
pub fn in_a_rush(night: Night) -> Night {
  Night { ..night, rush: :under_way(0, night.now + 20 * ticks_per_second) }
}

// They all stand where the tail is, so serving them doesn't move the cart.
pub fn join_in_a_heap(
  edit night: Night,
  count: Size,
  occasion: Occasion?,
  leaves_at: Int = dawn_tick,
) {
  for customer in customers_at(vec2(5, 5), count, occasion: occasion) {
    night.line.join(customer, night.tail(), leaves_at)
  }
}

// Each stands a pace east of the one before.
pub fn join_in_a_row(
  edit night: Night,
  count: Size,
  occasion: Occasion?,
  patience_seconds: Int = 40,
) {
  for customer in customers_at(vec2(5, 5), count, occasion: occasion) {
    place = Point.near(night.tail().place() + vec2(0.475, 0))
    night.line.join(customer, place, night.now + patience_seconds * ticks_per_second)
  }
}

// One stands at each of these places, and will wait until dawn.
pub fn join_at(edit night: Night, places: [Point]) {
  for k, customer in customers_at(vec2(5, 5), places.size) {
    night.line.join(customer, places[k], dawn_tick)
  }
}

// One comes in each tick, and stands where the lantern says.
pub fn join_by_the_lantern(edit night: Night, count: Size) {
  for customer in customers_at(vec2(5, 5), count) {
    night.followers.push(Follower { customer, at: night.tail() })
    step_with_no_gap(edit night)
  }
}

// Each of these sales takes one tick.
pub fn sell(edit night: Night, count: Size) {
  for _ in 0..count {
    night.next_sale = 0
    night.step()
  }
}

// The cart rolls on, and nobody has had time to step aside.
pub fn serve_between_ticks(edit night: Night) {
  served = night.line.serve(night.now) else panic("nobody is in line")
  night.cart.roll_to(Stop { at: served.from, has_lamp: true })
}

pub fn send_everyone_home(edit night: Night) { _ = night.line.send_home(dawn_tick) }

// No time passes, and the cart stays where it is.
fn use_up_sticks(edit night: Night, count: Size) {
  for customer in customers_at(vec2(5, 5), count) {
    night.line.join(customer, night.tail(), dawn_tick)
    _ = night.line.serve(night.now)
  }
}

// ## Nights to start from

// Three clouds have been fanned down the first street, and nobody has been served.
fn night_with_a_line() -> Night {
  var night = Night(City(1))
  night.serve_or_hold(false)
  for _ in 0..3 {
    night.turn_skewers()
    run_seconds(edit night, 1)
    night.fan(vec2(1, 0), 0.6)
  }

  while not (night.smoke.wisps.is_empty() and night.followers.is_empty()) { night.step() }
  night
}

// The cart is a few steps from the beach, and is being pushed there.
pub fn night_near_the_beach() -> Night {
  var night = night_on(Ground(_ => true), vec2(beach_x - 8, 160))
  night.pull_tail(vec2(beach_x + 12, 160))
  night
}

// One stick is left, and service is held. The line runs east for ten meters, and its first person
// stands this far short of the beach.
pub fn night_with_the_last_stick(meters_short: F32) -> Night {
  head = vec2(beach_x - meters_short, 160)
  var night = night_on(Ground(_ => true), head - vec2(3.6, 0))
  night.serve_or_hold(false)
  use_up_sticks(edit night, 2999)
  join_at(edit night, List.filled_by(25, k => Point.near(head + vec2(F32(k) * 0.4, 0))))
  night
}

fn sales_in_three_seconds(waiting: Size) -> Int {
  var night = Night(City(1))
  join_in_a_heap(edit night, waiting, none)
  run_seconds(edit night, 3)
  night.line.stall.sold
}

// ## Smoke, serving and the end of the night

test "without smoke nobody comes, however hard you fan" {
  var night = Night(City(1))
  night.fan(vec2(1, 0), 1)
  run_seconds(edit night, 20)
  expect night.followers.is_empty() and night.line.stall.joined == 0
}

test "everyone who smells the smoke joins the line" {
  night = night_with_a_line()
  expect night.line.places.size > 30
  expect night.line.places.size == night.crowd.has_smelled.count(has_smelled => has_smelled)
  expect night.line.stall.queue.all(queuer => night.crowd.has_smelled[queuer.customer.number])
}

test "serving shortens the line from its head, and the cart rolls along it" {
  var night = night_with_a_line()
  before = copy night.line
  night.serve_or_hold(true)
  run_seconds(edit night, 3)
  sold = night.line.stall.sold
  expect sold >= 5 and night.line.places == before.places[sold..]
  expect night.departures.map(gone => gone.customer)
    == before.stall.queue[..sold].map(queuer => queuer.customer)
  expect night.cart.trail.filter(stop => stop.has_lamp).map(stop => stop.at)
    == before.places[..sold]
}

test "a customer sets off from where they smelled the smoke, and uses it up there" {
  var night = Night(City(1))
  night.turn_skewers()
  while night.followers.is_empty() and night.now < 600 { night.step() }
  follower = night.followers[0]
  expect follower.at == night.crowd.people[follower.customer.number].at(night.now)
  expect not night.smoke.reaches(follower.at.cell())
}

test "a long line is served faster, up to ten people a second" {
  expect [10, 80, 500].map(waiting => sales_in_three_seconds(waiting)) == [6, 13, 30]
}

test "people go home if they're kept waiting for 45 to 90 seconds" {
  var night = night_with_a_line()
  last_arrival = night.now
  while night.now < 45 * 60 { night.step() }
  expect night.line.stall.gone_home == 0
  while night.now < last_arrival + 90 * 60 { night.step() }
  expect night.line.stall.gone_home == night.line.stall.joined > 30
}

test "there are three rows to turn, and each needs nine seconds to be ready again" {
  var night = Night(City(1))
  for _ in 0..3 { expect night.turn_skewers() }
  run_seconds(edit night, 8)
  expect not night.turn_skewers()
  run_seconds(edit night, 1)
  expect night.turn_skewers()
}

test "nothing is sold or turned after dawn" {
  var night = night_with_a_line()
  expect night.outcome() is none
  skip_to(edit night, dawn_tick - 1)
  night.serve_or_hold(true)
  run_seconds(edit night, 1)
  expect night.outcome() == :dawn and night.line.stall.sold == 0
  expect not night.turn_skewers()
}

test "a cart that's pushed onto the beach has reached the far side" {
  var night = night_near_the_beach()
  run_seconds(edit night, 10)
  expect night.outcome() is none
  use_up_sticks(edit night, 3000)
  expect night.outcome() == :crossed
}

test "selling out short of the beach ends the night there" {
  var night = night_near_the_beach()
  use_up_sticks(edit night, 3000)
  run_seconds(edit night, 10)
  expect night.outcome() == :sold_out_short and night.cart.trail.size == 8
}

test "a tail on the beach doesn't win a night whose counter never got there" {
  var night = night_with_the_last_stick(5)
  run_seconds(edit night, 1)
  expect night.tail().place().x > beach_x + 4 and not night.has_crossed
  night.serve_or_hold(true)
  run_seconds(edit night, 1)
  expect night.line.stall.meat == 0 and night.outcome() == :sold_out_short
}

test "a cart that sells out a step short of the beach isn't pushed over the line" {
  var night = night_with_the_last_stick(0.25)
  night.pull_tail(vec2(beach_x + 15, 160))
  night.let_go()
  while night.now < 15 { night.step() }
  night.serve_or_hold(true)
  run_seconds(edit night, 1)
  expect night.outcome() == :sold_out_short
}
