import ../rules/night { Night }
import ./city { City }

test "three crowds order, at different half hours up to 4 am, and never the westernmost" (
  seed: u32,
) {
  set_time_limit(120s)
  city = City(seed)
  (venues, orders) = (city.plan.venues, city.orders)
  westernmost = venues.min_by(venue => venue.center.x.to_int_clamped(0, 999))?.occasion
  expect orders.size == 3
  expect Set.of(orders.map(order => order.occasion)).size == 3
  expect Set.of(orders.map(order => order.due)).size == 3
  expect orders.any(order => ["Bus park", "Wedding", "Football"].has(order.occasion.title))
  for order in orders {
    expect order.occasion != westernmost
    expect order.due % (30 * 60) == 0 and 0 < order.due <= 6 * 60 * 60
  }
}

test "a city always has the same orders, and the next has others" {
  expect City(7).orders == City(7).orders and City(7).orders != City(8).orders
}

test "starting over gives the same orders in each of the first sixty cities" {
  set_time_limit(5m)
  seed = u32(each(1..=60))
  expect Night(City(seed)).books.orders == Night(City(seed)).books.orders
}
