import ./plan { beach_x }
import ./venues { Occasion }

test "a city has eight full crowds, and a way from the grill to the beach" (seed: u32) {
  set_time_limit(120s)
  city = City(seed)
  expect city.ground.is_open(city.start)
  expect city.to_start.reaches(Point.near(vec2(beach_x + 1, 160)).cell())
  for venue in city.plan.venues {
    guests = city.people.filter(person => person.occasion == venue.occasion)
    expect guests.count(guest => venue.distance_to(guest.spot.place()) < 0) == 3000
  }
}

test "buses and the lagoon are solid, and so is half of the town" {
  city = City(1)
  park =
    city.plan.venues.first_where(venue => venue.occasion == Occasion.bus_park) else panic("no park")
  expect park.props.all(bus => not city.ground.is_open(Point.near(bus.plot.center)))
  expect not city.ground.is_open(Point.near(vec2(570, 160)))
  expect city.ground.open.count(is_open => not is_open) > grid.cell_count / 2
}

test "strollers keep moving, and keep to the streets" {
  city = City(1)
  strollers = city.people.filter(person => person.occasion is none)
  expect strollers.count(person => person.at(0).distance_to(person.at(120)) > 1) > 5000
  for tick in 0..3000 by 100 {
    // Someone may brush the corner of a cell whose center is just inside a wall.
    expect strollers.all(person => city.clearance[person.at(tick).cell()] > -0.75)
  }
}

// Smoke reaches the edge of town from far away, so a changed walk there could change any night.
test "the walks of city 6's people don't change, even those that end at the edge of town" {
  expect City(6).people.sum(person => person.at(600).x + person.at(600).y) == 13_936_747_449
}
