// Such a player's line grows to thousands, which is slow. slow/aimless.stet plays cities 1 to 60.
test "tapping and fanning east doesn't fill all three orders" {
  set_time_limit(5m)
  expect not fills_every_order(City(each(6, 9, 16)))
}
