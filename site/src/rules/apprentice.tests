fn play_a_night(seed: u32) -> Night {
  city = City(seed)
  var night = Night(city), musa = Apprentice(city)
  while night.outcome() is none {
    musa.play(edit night)
    night.step()
  }

  night
}

// slow/sell_out.stet does the same for hundreds of cities.
test "the first city can be crossed and sold out by dawn" {
  set_time_limit(5m)
  night = play_a_night(1)
  expect night.outcome() == :crossed and night.line.stall.sold == 3000
  expect night.fed.size >= 4

  // The cart has rolled the whole way, without a jump.
  trail = night.cart.trail
  expect trail.any(stop => stop.at.place().x >= beach_x)
  for k in 1..trail.size { expect trail[k].at.distance_to(trail[k - 1].at) < 1 }
}

// The line once got stuck at a corner in city 62, and city 79 has a long way with few people on it.
test "so can the awkward ones" {
  set_time_limit(5m)
  expect play_a_night(each(62, 79)).outcome() == :crossed
}
