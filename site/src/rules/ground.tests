import shading { vec2 }

test "someone who walks into a building slides along it" {
  ground = Ground(place => place.x < 10)
  end = ground.walk(Point.near(vec2(9.75, 5)), Step.along(vec2(0.5, 0.25)))
  expect end.place() == vec2(9.75, 5.25)
}

test "a building cuts off the view" {
  ground = Ground(place => not (10 < place.x < 11))
  expect ground.sight(vec2(4, 5), vec2(1, 0), 20) == 5.5
  expect ground.can_see(vec2(4, 5), vec2(9, 30))
  expect not ground.can_see(vec2(4, 5), vec2(12, 5))
}

test "there's no view between two buildings that meet at a corner" {
  ground = Ground(place => (place.x < 10) == (place.y < 10))
  expect not ground.can_see(vec2(9.9, 9.9), vec2(15, 15))
}

test "the edge of town cuts off the view, on every side" {
  ground = Ground(_ => true)
  for way in [vec2(-1, 0), vec2(0, -1)] {
    expect ground.sight(vec2(4.25, 4.25), way, 20) == 4
    expect ground.sight(vec2(grid.columns, grid.rows) - 4.25, -way, 20) == 4
  }
}

test "open ground at the edge of town can be seen to go on past it, as far as the next building" {
  ground = Ground(place => place.x < 10)
  expect ground.sight_past_the_edge(vec2(4.25, 4.25), vec2(0, -1), 20) == 20
  expect ground.sight_past_the_edge(vec2(4.25, 4.25), vec2(0.6, -0.8), 20) == 9.5
}
