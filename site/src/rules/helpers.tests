import shading { Vec2 }
import ../town/people { Person }
import ./crowd { Crowd, Customer }
import ./grid { Point }
import ./smoke { Smoke }

// Even a test can only get customers by putting smoke under their noses.
pub fn customers_at(place: Vec2, count: Size) -> List<Customer> {
  var crowd = Crowd(List.filled(count, Person { spot: Point.near(place) }))
  var smoke = Smoke(), customers = List<Customer>()
  smoke.release(Point.near(place))
  for tick in 0..60 { customers.append(crowd.sniff(smoke, tick)) }
  customers.sorted_by(customer => customer.number)
}

// The places in line that are over half a meter, either way, from the one in front or the counter.
pub fn gaps(counter: Point, places: [Point]) -> List<Int> {
  var found = List<Int>(), in_front = counter
  for k, place in places {
    if (place.place() - in_front.place()).max_abs_component() > 0.5 { found.push(k) }
    in_front = place
  }

  found
}
