// Orders and takings.
import shading { Vec2, vec2 }
import ../town/plan { beach_x }
import ./grid { ticks_per_second }
import ./ground { Ground }
import ./helpers { run_seconds }
import ./night { Night, dawn_tick, join_in_a_heap, night_on, replace_orders, sell, skip_to }

pub const one_am = 180 * ticks_per_second
const on_the_beach = vec2(beach_x + 1, 160)

// Nobody else is about, and the wedding's order is due at 1 am. The cart is on the beach, unless
// it's given another place.
pub fn night_with_orders(grill: Vec2 = on_the_beach) -> Night {
  var night = night_on(Ground(_ => true), grill)
  replace_orders(edit night, [
    Order { occasion: :wedding, due: one_am },
    Order { occasion: :football, due: 2 * one_am },
    Order { occasion: :vigil, due: 2 * one_am - 1800 },
  ])
  night
}

pub fn sell_to(edit night: Night, count: Size, occasion: Occasion?) {
  for _ in 0..count {
    join_in_a_heap(edit night, 1, occasion)
    sell(edit night, 1)
  }
}

// The wedding's count and state, and the takings.
pub fn wedding_and_takings(night: Night) -> (Int, OrderState, Int) {
  order = night.books.orders[0]
  (order.count, night.state_of(order), night.books.takings().total())
}

// It's won with two orders filled. Of the 120 who are left in line, one runs out of patience in the
// tick of the last sale.
pub fn night_won(gave_up: Size) -> Night {
  var night = night_with_orders()
  join_in_a_heap(edit night, gave_up, :vigil, leaves_at: 1)
  night.serve_or_hold(false)
  night.step()
  night.serve_or_hold(true)
  sell_to(edit night, 150, :wedding)
  sell_to(edit night, 2849, :football)
  join_in_a_heap(edit night, 120, none)
  join_in_a_heap(edit night, 1, none, leaves_at: night.now + 1)
  sell(edit night, 1)
  night
}

test "only its own crowd counts toward an order, and they wait their turn" {
  var night = night_with_orders()
  sell_to(edit night, 10, :wedding)
  for buyer in [none, some(Occasion.football), some(:wedding)] {
    join_in_a_heap(edit night, 1, buyer)
  }

  expect night.waiting_from(:wedding) == 1
  for (count, naira) in [(10, 5_500), (10, 6_000), (11, 6_500)] {
    sell(edit night, 1)
    expect wedding_and_takings(night) == (count, :open, naira)
  }
}

test "the 150th sale fills an order in the last tick before it's due, and it pays once" {
  var night = night_with_orders()
  sell_to(edit night, 149, :wedding)
  skip_to(edit night, one_am - 2)
  expect wedding_and_takings(night) == (149, :open, 74_500)
  sell_to(edit night, 1, :wedding)
  expect night.now == one_am - 1 and wedding_and_takings(night) == (150, :filled, 175_000)
  sell_to(edit night, 1, :wedding)
  expect wedding_and_takings(night) == (150, :filled, 175_500)
}

test "an order that's filled early doesn't count or pay for more" {
  var night = night_with_orders()
  sell_to(edit night, 300, :wedding)
  expect wedding_and_takings(night) == (150, :filled, 250_000)
}

test "a sale in the tick when an order falls due is too late" {
  var night = night_with_orders()
  sell_to(edit night, 149, :wedding)
  skip_to(edit night, one_am - 1)
  expect wedding_and_takings(night) == (149, :open, 74_500)
  sell_to(edit night, 1, :wedding)
  expect wedding_and_takings(night) == (149, :missed, 75_000)
}

test "those who give up are paid, and those who are left when the meat is gone aren't" {
  var night = night_won(40)
  expect night.outcome() == :crossed and night.line.stall.gone_home == 160
  expect night.books.orders.map(order => night.state_of(order)) == [:filled, :filled, :missed]
  join_in_a_heap(edit night, 5, :vigil, leaves_at: night.now + 1)
  run_seconds(edit night, 1)
  expect night.books.takings() == Takings { sticks: 1_500_000, orders: 200_000, paid_out: 8_000 }
  expect night.books.takings().total() == 1_692_000
}

test "the takings can be negative, and stop changing at dawn" {
  var night = night_with_orders()
  night.serve_or_hold(false)
  join_in_a_heap(edit night, 29, :wedding, leaves_at: 60)
  join_in_a_heap(edit night, 1, none, leaves_at: dawn_tick - 1)
  join_in_a_heap(edit night, 1, none, leaves_at: dawn_tick)
  join_in_a_heap(edit night, 20, :football, leaves_at: dawn_tick + 600)
  while night.outcome() is none { night.step() }
  expect night.line.places.size == 20 and night.books.takings().total() == -6_000
  expect night.books.orders.all(order => night.state_of(order) == :missed)
  run_seconds(edit night, 120)
  expect night.line.places.is_empty() and night.books.takings().total() == -6_000
}
