import shading { vec2 }
import ../town/people { Stroll }

fn smoke_at(x: F32) -> Smoke {
  var smoke = Smoke()
  smoke.release(Point.near(vec2(x, 5.5)))
  smoke
}

test "those in the smoke smell it once, and those a cell away never do" {
  var crowd =
    Crowd([9.9, 10.1, 10.9, 11.1].map(x => Person { spot: Point.near(vec2(F32(x), 5.5)) }))
  smoke = smoke_at(10.5)
  var numbers = List<Int>()
  for tick in 0..100 {
    for customer in crowd.sniff(smoke, tick) { numbers.push(customer.number) }
  }

  expect numbers == [1, 2]
}

test "a stroller smells the smoke on walking into it, and not before" {
  stroll = Stroll { span: vec2(10, 0), laps_per_second: 0.05 }
  var crowd = Crowd([Person { spot: Point.near(vec2(5.5, 5.5)), stroll }])
  smoke = smoke_at(10.5)
  expect crowd.sniff(smoke, 4 * 60).is_empty()
  expect crowd.sniff(smoke, 5 * 60).size == 1
}

test "people take turns to breathe, and all have in a fifth of a second" (start: u16) {
  var crowd = Crowd(List.filled(60, Person { spot: Point.near(vec2(10.5, 5.5)) }))
  smoke = smoke_at(10.5)
  for tick in 0..12 { expect crowd.sniff(smoke, start + tick).size == 5 }
}
