test "a place falls in the cell whose center is nearest" {
  expect center(Point.near(vec2(7.9, 3.1)).cell()) == vec2(7.5, 3.5)
}

test "a place outside the town is brought to its edge" {
  expect Point.near(vec2(-5, -5)).cell() == 0
  expect Point.near(vec2(9e9, 9e9)).cell() == cell_count - 1
}

test "a long step is shortened without being turned" {
  expect Step.along(vec2(8, -4)) == Step { x: 512, y: -256 }
  expect Step.along(vec2(0.25, 0)) == Step { x: 256, y: 0 }
}
