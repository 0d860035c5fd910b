import shading { vec2 }
import ./helpers { customers_at }

test "people are served in the order that they joined, but for one who gave up" {
  people = customers_at(vec2(5, 5), 3)
  var stall = Stall()
  stall.join(people[2], 100)
  stall.join(people[0], 50)
  stall.join(people[1], 70)
  expect stall.send_one_home(49) is none
  expect stall.send_one_home(50) is some((1, _))
  expect stall.serve()?.customer == people[2]
  expect stall.serve()?.customer == people[1]
  expect stall.serve() is none
  expect (stall.sold, stall.gone_home, Int(stall.meat)) == (2, 1, 2998)
}

test "when the meat runs out, the rest go home unserved" {
  var stall = Stall()
  for customer in customers_at(vec2(5, 5), 3001) { stall.join(customer, 100) }
  for number in 0..3000 { expect stall.serve()?.customer.number == number }
  expect stall.serve() is none
  expect stall.send_one_home(0) is some((0, _))
  expect stall.queue.is_empty()
}
