test "only a win of my own that beats my best in that city changes it" {
  var bests = Bests {}
  expect not bests.record(7, -6_000, :dawn, false) and bests.by_city.is_empty()
  expect bests.record(7, 1_692_000, :crossed, false)
  expect bests.by_city.get(7) == 1_692_000 and bests.by_city.get(8) is none

  expect not bests.record(7, 1_692_000, :crossed, false)
  expect not bests.record(7, 1_800_000, :sold_out_short, false)
  expect not bests.record(7, 1_800_000, :crossed, true)
  expect bests.by_city.get(7) == 1_692_000

  expect bests.record(7, 1_692_200, :crossed, false) and bests.record(8, 1_000_000, :crossed, false)
  expect bests.by_city.get(7) == 1_692_200
}

test "a merge has the better best of each city, and no other" (mine: Bests, theirs: Bests) {
  merged = mine.merged_with(theirs).by_city
  for city in mine.by_city.keys() + theirs.by_city.keys() + merged.keys() {
    expect merged.get(city) == [mine, theirs].filter_map(one => one.by_city.get(city)).max()
  }
}
