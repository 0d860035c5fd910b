// A rush, as the night carries it out.
import shading { Vec2, direction, vec2 }
import ./books { night_with_orders, one_am, sell_to, wedding_and_takings }
import ./grid { ticks_per_second }
import ./ground { Ground }
import ./helpers { run_seconds, step_with_no_gap }
import ./night { Night, join_in_a_row, skip_to }
import ./sidestep { alley, expect_no_long_wait, night_with_line_through }

// It's 11 pm, so the wedding's order has two hours to go, and it stands at `count`. The line is
// empty, and the cart is in the north-west of a town that has no buildings.
fn night_with_the_wedding_at(count: Size) -> Night {
  var night = night_with_orders(grill: vec2(40, 40))
  sell_to(edit night, count, :wedding)
  skip_to(edit night, 60 * ticks_per_second)
  night
}

pub fn night_with_guests(count: Size, in_line: Size) -> Night {
  var night = night_with_the_wedding_at(count)
  join_in_a_row(edit night, in_line, :wedding)
  night
}

// Returns how many ticks it lasted.
fn rush_the_wedding(edit night: Night) -> Int {
  start = night.now
  night.start_rush(0)
  while night.is_rushing() { step_with_no_gap(edit night) }
  night.now - start
}

fn ticks_to_next_sale(edit night: Night) -> Int {
  (start, sold) = (night.now, night.line.stall.sold)
  while night.line.stall.sold == sold { night.step() }
  night.now - start
}

// The guests are at the back, so the rush takes the cart along all of the line.
fn rush_through(corners: [Vec2], ground: Ground) -> Night {
  var night = night_with_line_through(corners, ground)
  join_in_a_row(edit night, 150, :wedding)
  for _ in 0..3 { night.turn_skewers() }
  night.start_rush(0)
  expect night.is_rushing()
  night
}

fn coil(radius: F32) -> List<Vec2> { List.filled_by(120, k => direction(F32(k) / 2) * radius) }

test "150 guests take about 38 seconds, or under 20 in a rush, which makes ordinary sales" {
  var night = night_with_guests(0, 150)
  var left_alone = copy night
  run_seconds(edit left_alone, 36)
  expect wedding_and_takings(left_alone).1 == :open
  run_seconds(edit left_alone, 3)
  expect wedding_and_takings(left_alone) == (150, :filled, 175_000)

  places = copy night.line.places
  expect rush_the_wedding(edit night) <= 20 * 60
  expect wedding_and_takings(night) == (150, :filled, 175_000)
  expect night.cart.trail.filter(stop => stop.has_lamp).map(stop => stop.at) == places
}

test "an order at 100 can be rushed with from 50 to 1,000 of its crowd in line" {
  expect [49, 50, 1000, 1001].map(guests => night_with_guests(100, guests).can_rush(0))
    == [false, true, true, false]
}

test "other people count toward a rush's limit of 1,000 in line, and not toward its order" {
  (guests, others, can_rush) = each((49, 500, false), (50, 950, true), (50, 951, false))
  var night = night_with_guests(100, guests)
  join_in_a_row(edit night, others, :vigil)
  expect night.can_rush(0) == can_rush
}

test "an order that's filled, missed or not in the books can't be rushed" {
  var missed = night_with_guests(100, 60)
  skip_to(edit missed, one_am)
  var (night, order_index) = each(
    (night_with_guests(150, 60), 0),
    (missed, 0),
    (night_with_guests(100, 60), -1),
    (night_with_guests(100, 60), 3),
  )

  night.serve_or_hold(false)
  night.start_rush(order_index)
  expect not night.can_rush(order_index) and night.rush == :unused and not night.is_serving
}

test "a rush ends with the sale that fills its order, and there's no other that night" {
  var night = night_with_guests(140, 400)
  _ = rush_the_wedding(edit night)
  expect night.line.stall.sold == 150 and wedding_and_takings(night).1 == :filled
  expect ticks_to_next_sale(edit night) == 6

  join_in_a_row(edit night, 150, :football)
  night.start_rush(1)
  expect not night.can_rush(1) and night.rush == :spent
}

test "a rush lifts a hold, and another hold ends it for good" {
  var night = night_with_guests(0, 150)
  night.serve_or_hold(false)
  night.start_rush(0)
  run_seconds(edit night, 1)
  expect night.is_serving and night.line.stall.sold == 60

  // It makes no difference if the hold is lifted before the next tick.
  night.serve_or_hold(false)
  held_for = each(0, 5)
  run_seconds(edit night, held_for)
  expect not night.is_rushing() and wedding_and_takings(night) == (60, :open, 30_000)
  night.serve_or_hold(true)
  expect ticks_to_next_sale(edit night) == if held_for == 0 { 10 } else { 1 }
  expect ticks_to_next_sale(edit night) == 10 and not night.can_rush(0)
}

test "a rush that sells the last stick ends the night, and those who are left cost nothing" {
  var night = night_with_the_wedding_at(0)
  sell_to(edit night, 2900, none)
  join_in_a_row(edit night, 150, :wedding)
  expect rush_the_wedding(edit night) == 100 and night.outcome() == :sold_out_short
  expect wedding_and_takings(night) == (100, :missed, 2900 * 500 + 50_000)
  expect night.line.stall.gone_home == 50
}

test "a rush doesn't put off the due time, and ends then" {
  var night = night_with_the_wedding_at(0)
  skip_to(edit night, one_am - 100)
  join_in_a_row(edit night, 150, :wedding)
  expect rush_the_wedding(edit night) == 100
  expect wedding_and_takings(night) == (99, :missed, 50_000)
}

test "a rush reaches guests at the back of a thousand in time, and passes nobody over" {
  var night = night_with_the_wedding_at(0)
  join_in_a_row(edit night, 850, none)
  join_in_a_row(edit night, 150, :wedding)
  before = copy night.line.stall.queue
  night.start_rush(0)
  for _ in 0..20 * 60 {
    step_with_no_gap(edit night)
    expect night.line.stall.queue == before[night.line.stall.sold..]
  }

  expect wedding_and_takings(night) == (150, :filled, 600_000)
}

test "a rush that loses a guest goes on for 20 seconds, and is spent" {
  var night = night_with_guests(0, 149)
  join_in_a_row(edit night, 1, :wedding, patience_seconds: 2)
  expect rush_the_wedding(edit night) == 20 * 60
  expect wedding_and_takings(night) == (149, :open, 149 * 500 - 200)
  join_in_a_row(edit night, 5, :wedding)
  expect not night.can_rush(0)
}

test "no cloud waits over three seconds in a rush along a line that doubles back or coils" {
  set_time_limit(120s)
  corners: List<Vec2> = each([vec2(190, 0), vec2(0, 0)], coil(2), coil(4), coil(6))
  var night = rush_through(corners, Ground(_ => true))
  while night.is_rushing() {
    night.turn_skewers()
    expect_no_long_wait(edit night)
    night.step()
  }

  expect night.books.orders[0].count == 150 and night.now <= 20 * 60
}

test "in an alley with no room to step aside, a rush doesn't leave the grill behind" {
  set_time_limit(120s)
  var night = rush_through([vec2(60, 0), vec2(0, 0)], alley())
  while night.is_rushing() {
    night.step()
    expect night.cart.grill().distance_to(night.cart.counter()) <= 12
  }
}
