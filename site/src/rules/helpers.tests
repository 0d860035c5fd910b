import shading { Vec2 }
import ../town/people { Person }
import ./crowd { Crowd, Customer }
import ./grid { Point }
import ./smoke { Smoke }

// Even a test can only get customers by putting smoke under their noses.
pub fn customers_at(place: Vec2, count: Size) -> List<Customer> {
  var crowd = Crowd(List.filled(count, Person { spot: Point.near(place) }))
  var smoke = Smoke(), customers = List<Customer>()
  smoke.release(Point.near(place))
  for tick in 0..60 { customers.append(crowd.sniff(smoke, tick)) }
  customers.sorted_by(customer => customer.number)
}
