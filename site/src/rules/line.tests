import shading { vec2 }
import ./helpers { customers_at, gaps }

test "each person leaves from their own place, and those behind someone who goes home step up" {
  var line = Line()
  for k, customer in customers_at(vec2(5, 5), 3) {
    line.join(customer, Point.clamped(k, 0), if k == 1 { 10 } else { 99 })
  }

  expect line.send_one_home(10).map(gone => (gone.customer.number, gone.from.x, gone.is_fed))
    == (1, 1, false)
  expect line.serve(10).map(gone => (gone.customer.number, gone.from.x, gone.is_fed))
    == (0, 0, true)
  expect line.places == [Point { x: 1, y: 0 }] and line.stall.queue[0].customer.number == 2
}

// Those behind once made straight for the person in front, and stuck at the fence for good.
test "a line that's bent round a fence stays whole when those at the bend go home" {
  ground = Ground(place => not (20 < place.x < 21 and place.y < 30))
  counter = Point.near(vec2(19.5, 25))
  down = List.filled_by(11, k => vec2(19.5, 25.5 + F32(k) / 2))
  across = List.filled_by(3, k => vec2(20 + F32(k) / 2, 30.5))
  way = down + across + down.reversed().map(place => place + vec2(2, 0))
  var line = Line()
  for k, customer in customers_at(vec2(5, 5), way.size) {
    line.join(customer, Point.near(way[k]), if way[k].y > 28 { 10 } else { 999 })
  }

  while line.send_one_home(10) is some(gone) {
    expect gone.from.place() == way[gone.customer.number]
    expect gaps(counter, line.places) == []
  }

  expect line.places.size == 12
  for _ in 0..60 {
    line.shuffle(ground, counter, Point.near(vec2(19.5, 21.5)).cell(), none)
  }

  expect gaps(counter, line.places) == []
}
