import shading { vec2 }
import ./helpers { customers_at }

test "each person leaves from their own place" {
  var line = Line()
  for k, customer in customers_at(vec2(5, 5), 3) {
    line.join(customer, Point.clamped(k, 0), if k == 1 { 10 } else { 99 })
  }

  expect line.send_one_home(10).map(gone => (gone.customer.number, gone.from.x, gone.is_fed))
    == (1, 1, false)
  expect line.serve(10).map(gone => (gone.customer.number, gone.from.x, gone.is_fed))
    == (0, 0, true)
  expect line.places == [Point { x: 2, y: 0 }]
}
