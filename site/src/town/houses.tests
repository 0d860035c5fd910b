test "the blocks are full of houses, and none of them stands in a street" {
  city = City(1)
  var rng = random.new(1)
  compounds = Compounds(city, edit rng)
  expect compounds.houses.size > 600 and compounds.trees.size > 300
  for house in compounds.houses {
    for corner in [vec2(1, 1), vec2(1, -1), vec2(-1, 1), vec2(-1, -1)] {
      place = house.center + (house.half_size * corner).rotate(shading.direction(house.angle))
      expect not city.ground.is_open(Point.near(place))
    }
  }
}
