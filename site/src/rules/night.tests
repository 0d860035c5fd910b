import shading { Vec2, direction, vec2 }
import ../town/orders { CrowdOrder }
import ./books { Takings }
import ./ground { Ground }
import ./helpers { customers_at, run_seconds, step_with_no_gap }
import ./sidestep { alley, expect_no_long_wait, night_with_line_through }

// ## Setting a night up
// Only this file can write a night's fields, so other files' tests do that through these.

// Nobody is about, so the only customers are those that a test adds.
pub fn deserted_night(city: City, ground: Ground, cart: Cart) -> Night {
  var night = Night(city)
  (night.walls, night.crowd, night.cart) = (Walls(ground), Crowd([]), cart)
  night
}

// It's deserted, and the cart faces east.
pub fn night_on(ground: Ground, grill: Vec2) -> Night {
  deserted_night(City(1), ground, Cart(Point.near(grill), vec2(1, 0)))
}

pub fn skip_to(edit night: Night, tick: Size) { night.now = tick }

pub fn replace_orders(edit night: Night, orders: [CrowdOrder]) { night.books = Books(orders) }

// Its first order is being rushed, whoever is in line.
pub fn in_a_rush(night: Night) -> Night {
  Night { ..night, rush: :under_way(0, night.now + 20 * ticks_per_second) }
}

// They all stand where the tail is, so serving them doesn't move the cart.
pub fn join_in_a_heap(
  edit night: Night,
  count: Size,
  occasion: Occasion?,
  leaves_at: Int = dawn_tick,
) {
  for customer in customers_at(vec2(5, 5), count, occasion: occasion) {
    night.line.join(customer, night.tail(), leaves_at)
  }
}

// Each stands a pace east of the one before.
pub fn join_in_a_row(
  edit night: Night,
  count: Size,
  occasion: Occasion?,
  patience_seconds: Int = 40,
) {
  for customer in customers_at(vec2(5, 5), count, occasion: occasion) {
    place = Point.near(night.tail().place() + vec2(0.475, 0))
    night.line.join(customer, place, night.now + patience_seconds * ticks_per_second)
  }
}

// One stands at each of these places, and will wait until dawn.
pub fn join_at(edit night: Night, places: [Point]) {
  for k, customer in customers_at(vec2(5, 5), places.size) {
    night.line.join(customer, places[k], dawn_tick)
  }
}

// One comes in each tick, and stands where the lantern says.
pub fn join_by_the_lantern(edit night: Night, count: Size) {
  for customer in customers_at(vec2(5, 5), count) {
    night.followers.push(Follower { customer, at: night.tail() })
    step_with_no_gap(edit night)
  }
}

// Each of these sales takes one tick.
pub fn sell(edit night: Night, count: Size) {
  for _ in 0..count {
    night.next_sale = 0
    night.step()
  }
}

// The cart rolls on, and nobody has had time to step aside.
pub fn serve_between_ticks(edit night: Night) {
  served = night.line.serve(night.now) else panic("nobody is in line")
  night.cart.roll_to(Stop { at: served.from, has_lamp: true })
}

pub fn send_everyone_home(edit night: Night) { _ = night.line.send_home(dawn_tick) }

// No time passes, and the cart stays where it is.
fn use_up_sticks(edit night: Night, count: Size) {
  for customer in customers_at(vec2(5, 5), count) {
    night.line.join(customer, night.tail(), dawn_tick)
    _ = night.line.serve(night.now)
  }
}

// ## Nights to start from

// Three clouds have been fanned down the first street, and nobody has been served.
fn night_with_a_line() -> Night {
  var night = Night(City(1))
  night.serve_or_hold(false)
  for _ in 0..3 {
    night.turn_skewers()
    run_seconds(edit night, 1)
    night.fan(vec2(1, 0), 0.6)
  }

  while not (night.smoke.wisps.is_empty() and night.followers.is_empty()) { night.step() }
  night
}

// The cart is a few steps from the beach, and is being pushed there.
pub fn night_near_the_beach() -> Night {
  var night = night_on(Ground(_ => true), vec2(beach_x - 8, 160))
  night.pull_tail(vec2(beach_x + 12, 160))
  night
}

// One stick is left, and service is held. The line runs east for ten meters, and its first person
// stands this far short of the beach.
pub fn night_with_the_last_stick(meters_short: F32) -> Night {
  head = vec2(beach_x - meters_short, 160)
  var night = night_on(Ground(_ => true), head - vec2(3.6, 0))
  night.serve_or_hold(false)
  use_up_sticks(edit night, 2999)
  join_at(edit night, List.filled_by(25, k => Point.near(head + vec2(F32(k) * 0.4, 0))))
  night
}

fn sales_in_three_seconds(waiting: Size) -> Int {
  var night = Night(City(1))
  join_in_a_heap(edit night, waiting, none)
  run_seconds(edit night, 3)
  night.line.stall.sold
}

// ## Smoke, serving and the end of the night

test "without smoke nobody comes, however hard you fan" {
  var night = Night(City(1))
  night.fan(vec2(1, 0), 1)
  run_seconds(edit night, 20)
  expect night.followers.is_empty() and night.line.stall.joined == 0
}

test "everyone who smells the smoke joins the line" {
  night = night_with_a_line()
  expect night.line.places.size > 30
  expect night.line.places.size == night.crowd.has_smelled.count(has_smelled => has_smelled)
  expect night.line.stall.queue.all(order => night.crowd.has_smelled[order.customer.number])
}

test "serving shortens the line from its head, and the cart rolls along it" {
  var night = night_with_a_line()
  before = copy night.line
  night.serve_or_hold(true)
  run_seconds(edit night, 3)
  sold = night.line.stall.sold
  expect sold >= 5 and night.line.places == before.places[sold..]
  expect night.departures.map(gone => gone.customer)
    == before.stall.queue[..sold].map(order => order.customer)
  expect night.cart.trail.filter(stop => stop.has_lamp).map(stop => stop.at)
    == before.places[..sold]
}

test "a customer sets off from where they smelled the smoke, and uses it up there" {
  var night = Night(City(1))
  night.turn_skewers()
  while night.followers.is_empty() and night.now < 600 { night.step() }
  follower = night.followers[0]
  expect follower.at == night.crowd.people[follower.customer.number].at(night.now)
  expect not night.smoke.reaches(follower.at.cell())
}

test "a long line is served faster, up to ten people a second" {
  expect [10, 80, 500].map(waiting => sales_in_three_seconds(waiting)) == [6, 13, 30]
}

test "people go home if they're kept waiting for 45 to 90 seconds" {
  var night = night_with_a_line()
  last_arrival = night.now
  while night.now < 45 * 60 { night.step() }
  expect night.line.stall.gone_home == 0
  while night.now < last_arrival + 90 * 60 { night.step() }
  expect night.line.stall.gone_home == night.line.stall.joined > 30
}

test "there are three rows to turn, and each needs nine seconds to be ready again" {
  var night = Night(City(1))
  for _ in 0..3 { expect night.turn_skewers() }
  run_seconds(edit night, 8)
  expect not night.turn_skewers()
  run_seconds(edit night, 1)
  expect night.turn_skewers()
}

test "nothing is sold or turned after dawn" {
  var night = night_with_a_line()
  expect night.outcome() is none
  skip_to(edit night, dawn_tick - 1)
  night.serve_or_hold(true)
  run_seconds(edit night, 1)
  expect night.outcome() == :dawn and night.line.stall.sold == 0
  expect not night.turn_skewers()
}

test "a cart that's pushed onto the beach has reached the far side" {
  var night = night_near_the_beach()
  run_seconds(edit night, 10)
  expect night.outcome() is none
  use_up_sticks(edit night, 3000)
  expect night.outcome() == :crossed
}

test "selling out short of the beach ends the night there" {
  var night = night_near_the_beach()
  use_up_sticks(edit night, 3000)
  run_seconds(edit night, 10)
  expect night.outcome() == :sold_out_short and night.cart.trail.size == 8
}

test "a tail on the beach doesn't win a night whose counter never got there" {
  var night = night_with_the_last_stick(5)
  run_seconds(edit night, 1)
  expect night.tail().place().x > beach_x + 4 and not night.has_crossed
  night.serve_or_hold(true)
  run_seconds(edit night, 1)
  expect night.line.stall.meat == 0 and night.outcome() == :sold_out_short
}

test "a cart that sells out a step short of the beach isn't pushed over the line" {
  var night = night_with_the_last_stick(0.25)
  night.pull_tail(vec2(beach_x + 15, 160))
  night.let_go()
  while night.now < 15 { night.step() }
  night.serve_or_hold(true)
  run_seconds(edit night, 1)
  expect night.outcome() == :sold_out_short
}

// ## Orders and takings

const one_am = 180 * ticks_per_second
const on_the_beach = vec2(beach_x + 1, 160)

// Nobody else is about, and the wedding's order is due at 1 am. The cart is on the beach, unless
// it's given another place.
fn night_with_orders(grill: Vec2 = on_the_beach) -> Night {
  var night = night_on(Ground(_ => true), grill)
  replace_orders(edit night, [
    CrowdOrder { occasion: :wedding, due: one_am },
    CrowdOrder { occasion: :football, due: 2 * one_am },
    CrowdOrder { occasion: :vigil, due: 2 * one_am - 1800 },
  ])
  night
}

fn sell_to(edit night: Night, count: Size, occasion: Occasion?) {
  for _ in 0..count {
    join_in_a_heap(edit night, 1, occasion)
    sell(edit night, 1)
  }
}

// The wedding's count and state, and the takings.
fn wedding_and_takings(night: Night) -> (Int, OrderState, Int) {
  entry = night.books.entries[0]
  (entry.count, night.state_of(entry), night.books.takings().total())
}

test "only its own crowd counts toward an order, and they wait their turn" {
  var night = night_with_orders()
  sell_to(edit night, 10, :wedding)
  for buyer in [none, some(Occasion.football), some(:wedding)] {
    join_in_a_heap(edit night, 1, buyer)
  }

  expect night.waiting_from(:wedding) == 1
  for (count, naira) in [(10, 5_500), (10, 6_000), (11, 6_500)] {
    sell(edit night, 1)
    expect wedding_and_takings(night) == (count, :open, naira)
  }
}

test "the 150th sale fills an order in the last tick before it's due, and it pays once" {
  var night = night_with_orders()
  sell_to(edit night, 149, :wedding)
  skip_to(edit night, one_am - 2)
  expect wedding_and_takings(night) == (149, :open, 74_500)
  sell_to(edit night, 1, :wedding)
  expect night.now == one_am - 1 and wedding_and_takings(night) == (150, :filled, 175_000)
  sell_to(edit night, 1, :wedding)
  expect wedding_and_takings(night) == (150, :filled, 175_500)
}

test "nor does an order that's filled early count or pay for more" {
  var night = night_with_orders()
  sell_to(edit night, 300, :wedding)
  expect wedding_and_takings(night) == (150, :filled, 250_000)
}

test "a sale in the tick when an order falls due is too late" {
  var night = night_with_orders()
  sell_to(edit night, 149, :wedding)
  skip_to(edit night, one_am - 1)
  expect wedding_and_takings(night) == (149, :open, 74_500)
  sell_to(edit night, 1, :wedding)
  expect wedding_and_takings(night) == (149, :missed, 75_000)
}

// It's won with two orders filled. Of the 120 who are left in line, one runs out of patience in the
// tick of the last sale.
pub fn night_won(gave_up: Size) -> Night {
  var night = night_with_orders()
  join_in_a_heap(edit night, gave_up, :vigil, leaves_at: 1)
  night.serve_or_hold(false)
  night.step()
  night.serve_or_hold(true)
  sell_to(edit night, 150, :wedding)
  sell_to(edit night, 2849, :football)
  join_in_a_heap(edit night, 120, none)
  join_in_a_heap(edit night, 1, none, leaves_at: night.now + 1)
  sell(edit night, 1)
  night
}

test "those who give up are paid, and those who are left when the meat is gone aren't" {
  var night = night_won(40)
  expect night.outcome() == :crossed and night.line.stall.gone_home == 160
  expect night.books.entries.map(entry => night.state_of(entry)) == [:filled, :filled, :missed]
  join_in_a_heap(edit night, 5, :vigil, leaves_at: night.now + 1)
  run_seconds(edit night, 1)
  expect night.books.takings() == Takings { sticks: 1_500_000, orders: 200_000, paid_out: 8_000 }
  expect night.books.takings().total() == 1_692_000
}

test "the takings can be negative, and stop changing at dawn" {
  var night = night_with_orders()
  night.serve_or_hold(false)
  join_in_a_heap(edit night, 29, :wedding, leaves_at: 60)
  join_in_a_heap(edit night, 1, none, leaves_at: dawn_tick - 1)
  join_in_a_heap(edit night, 1, none, leaves_at: dawn_tick)
  join_in_a_heap(edit night, 20, :football, leaves_at: dawn_tick + 600)
  while night.outcome() is none { night.step() }
  expect night.line.places.size == 20 and night.books.takings().total() == -6_000
  expect night.books.entries.all(entry => night.state_of(entry) == :missed)
  run_seconds(edit night, 120)
  expect night.line.places.is_empty() and night.books.takings().total() == -6_000
}

// ## A rush

// It's 11 pm, so the wedding's order has two hours to go, and it stands at `count`. The line is
// empty, and the cart is in the north-west of a town that has no buildings.
pub fn night_with_the_wedding_at(count: Size) -> Night {
  var night = night_with_orders(grill: vec2(40, 40))
  sell_to(edit night, count, :wedding)
  skip_to(edit night, 60 * ticks_per_second)
  night
}

pub fn night_with_guests(count: Size, in_line: Size) -> Night {
  var night = night_with_the_wedding_at(count)
  join_in_a_row(edit night, in_line, :wedding)
  night
}

// Returns how many ticks it lasted.
fn rush_the_wedding(edit night: Night) -> Int {
  start = night.now
  night.start_rush(0)
  while night.is_rushing() { step_with_no_gap(edit night) }
  night.now - start
}

fn ticks_to_next_sale(edit night: Night) -> Int {
  (start, sold) = (night.now, night.line.stall.sold)
  while night.line.stall.sold == sold { night.step() }
  night.now - start
}

test "150 guests take about 38 seconds, or under 20 in a rush, which makes ordinary sales" {
  var night = night_with_guests(0, 150)
  var left_alone = copy night
  run_seconds(edit left_alone, 36)
  expect wedding_and_takings(left_alone).1 == :open
  run_seconds(edit left_alone, 3)
  expect wedding_and_takings(left_alone) == (150, :filled, 175_000)

  places = copy night.line.places
  expect rush_the_wedding(edit night) <= 20 * 60
  expect wedding_and_takings(night) == (150, :filled, 175_000)
  expect night.cart.trail.filter(stop => stop.has_lamp).map(stop => stop.at) == places
}

test "an order at 100 can be rushed with from 50 to 1,000 of its crowd in line" {
  expect [49, 50, 1000, 1001].map(guests => night_with_guests(100, guests).can_rush(0))
    == [false, true, true, false]
}

test "other people count toward the thousand, and not toward the order" {
  (guests, others, can_rush) = each((49, 500, false), (50, 950, true), (50, 951, false))
  var night = night_with_guests(100, guests)
  join_in_a_row(edit night, others, :vigil)
  expect night.can_rush(0) == can_rush
}

test "an order that's filled, missed or not in the books can't be rushed" {
  var missed = night_with_guests(100, 60)
  skip_to(edit missed, one_am)
  var (night, order) = each(
    (night_with_guests(150, 60), 0),
    (missed, 0),
    (night_with_guests(100, 60), -1),
    (night_with_guests(100, 60), 3),
  )

  night.serve_or_hold(false)
  night.start_rush(order)
  expect not night.can_rush(order) and night.rush == :unused and not night.is_serving
}

test "a rush ends with the sale that fills its order, and there's no other that night" {
  var night = night_with_guests(140, 400)
  _ = rush_the_wedding(edit night)
  expect night.line.stall.sold == 150 and wedding_and_takings(night).1 == :filled
  expect ticks_to_next_sale(edit night) == 6

  join_in_a_row(edit night, 150, :football)
  night.start_rush(1)
  expect not night.can_rush(1) and night.rush == :spent
}

test "a rush lifts a hold, and another hold ends it for good" {
  var night = night_with_guests(0, 150)
  night.serve_or_hold(false)
  night.start_rush(0)
  run_seconds(edit night, 1)
  expect night.is_serving and night.line.stall.sold == 60

  // It makes no difference if the hold is lifted before the next tick.
  night.serve_or_hold(false)
  held_for = each(0, 5)
  run_seconds(edit night, held_for)
  expect not night.is_rushing() and wedding_and_takings(night) == (60, :open, 30_000)
  night.serve_or_hold(true)
  expect ticks_to_next_sale(edit night) == if held_for == 0 { 10 } else { 1 }
  expect ticks_to_next_sale(edit night) == 10 and not night.can_rush(0)
}

test "a rush that sells the last stick ends the night, and those who are left cost nothing" {
  var night = night_with_the_wedding_at(0)
  sell_to(edit night, 2900, none)
  join_in_a_row(edit night, 150, :wedding)
  expect rush_the_wedding(edit night) == 100 and night.outcome() == :sold_out_short
  expect wedding_and_takings(night) == (100, :missed, 2900 * 500 + 50_000)
  expect night.line.stall.gone_home == 50
}

test "a rush doesn't put off the due time, and ends then" {
  var night = night_with_the_wedding_at(0)
  skip_to(edit night, one_am - 100)
  join_in_a_row(edit night, 150, :wedding)
  expect rush_the_wedding(edit night) == 100
  expect wedding_and_takings(night) == (99, :missed, 50_000)
}

test "guests at the back of a thousand are reached in time, and nobody is passed over" {
  var night = night_with_the_wedding_at(0)
  join_in_a_row(edit night, 850, none)
  join_in_a_row(edit night, 150, :wedding)
  before = copy night.line.stall.queue
  night.start_rush(0)
  for _ in 0..20 * 60 {
    step_with_no_gap(edit night)
    expect night.line.stall.queue == before[night.line.stall.sold..]
  }

  expect wedding_and_takings(night) == (150, :filled, 600_000)
}

test "a rush that loses a guest goes on for 20 seconds, and is spent" {
  var night = night_with_guests(0, 149)
  join_in_a_row(edit night, 1, :wedding, patience_seconds: 2)
  expect rush_the_wedding(edit night) == 20 * 60
  expect wedding_and_takings(night) == (149, :open, 149 * 500 - 200)
  join_in_a_row(edit night, 5, :wedding)
  expect not night.can_rush(0)
}

// The guests are at the back, so the rush takes the cart along all of the line.
fn rush_through(corners: [Vec2], ground: Ground) -> Night {
  var night = night_with_line_through(corners, ground)
  join_in_a_row(edit night, 150, :wedding)
  for _ in 0..3 { night.turn_skewers() }
  night.start_rush(0)
  expect night.is_rushing()
  night
}

fn coil(radius: F32) -> List<Vec2> { List.filled_by(120, k => direction(F32(k) / 2) * radius) }

test "no cloud waits over three seconds in a rush along a line that doubles back or coils" {
  set_time_limit(120s)
  corners: List<Vec2> = each([vec2(190, 0), vec2(0, 0)], coil(2), coil(4), coil(6))
  var night = rush_through(corners, Ground(_ => true))
  while night.is_rushing() {
    night.turn_skewers()
    expect_no_long_wait(edit night)
    night.step()
  }

  expect night.books.entries[0].count == 150 and night.now <= 20 * 60
}

test "in an alley with no room to step aside, a rush doesn't leave the grill behind" {
  set_time_limit(120s)
  var night = rush_through([vec2(60, 0), vec2(0, 0)], alley())
  while night.is_rushing() {
    night.step()
    expect night.cart.grill().distance_to(night.cart.counter()) <= 12
  }
}
