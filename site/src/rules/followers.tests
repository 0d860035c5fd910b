import shading { vec2 }
import ./helpers { customers_at }

test "a follower goes round a fence to reach the tail" {
  ground =
    Ground(place => place.x < 40 and place.y < 40 and not (20 < place.x < 22 and place.y < 30))
  tail = Point.near(vec2(25, 5))
  var routes = Routes(tail.cell())
  for customer in customers_at(vec2(18, 5), 20) {
    var follower = Follower { customer, at: customer.smelled_at }, now = 0
    while not follower.has_reached(tail) and now < 1000 {
      follower.hurry(ground, edit routes, now)
      expect ground.is_open(follower.at)
      now += 1
    }

    expect 200 < now < 600
  }
}
