fn plan_for(seed: Int) -> Plan {
  var rng = random.new(seed)
  Plan(edit rng)
}

test "a seed always gives the same plan, and the next gives another" (seed: u32) {
  expect plan_for(seed) == plan_for(seed)
  expect plan_for(seed).streets != plan_for(Int(seed) + 1).streets
}

test "each occasion has a square to itself, with a street into it" (seed: u32) {
  plan = plan_for(seed)
  expect Occasion.all.all(occasion => plan.venues.count(venue => venue.occasion == occasion) == 1)
  for venue in plan.venues {
    expect plan.streets.any(street => street.distance_to(venue.center) < 0)
    expect plan.venues.count(other => (other.center - venue.center).length() < 90) == 1
  }
}

test "the grill starts on a street in the west, outside every square" (seed: u32) {
  plan = plan_for(seed)
  expect plan.start.x < 50 and plan.streets[0].distance_to(plan.start) < -5
  expect plan.venues.all(venue => venue.distance_to(plan.start) > 10)
}
