// Such a player's line grows to thousands, which is slow. slow/aimless.stet plays cities 1 to 60.
test "tapping and fanning east doesn't fill all three orders" {
  set_time_limit(5m)
  expect not fills_every_order(City(each(6, 9, 16)))
}

test "starting over gives the same orders in each of the first sixty cities" {
  set_time_limit(5m)
  seed = u32(each(1..=60))
  expect Night(City(seed)).books.entries == Night(City(seed)).books.entries
}
