import ./ground { Ground }

type Fence = people | houses
type Radius = Int where 3 <= it <= 8

// A ring round a place, with nothing else in the way.
fn ring_round(middle: Vec2, radius: F32, fence: Fence) -> Walls {
  var walls =
    Walls(Ground(place => fence == :people or ((place - middle).length() - radius).abs() > 0.8))
  if fence == :people {
    walls.set_line(List.filled_by(160, k => Point.near(middle + direction(F32(k) / 25) * radius)))
  }

  walls
}

test "people in line shelter what's behind them from the breeze" (seed: u16) {
  air = Air(seed)
  (middle, downwind) = (vec2(100, 100), air.breeze.normalize_or_zero())
  var walls = Walls(Ground(_ => true))
  expect air.breeze_felt(walls, middle + downwind * 4).length() >= 1.5

  walls.set_line(
    List.filled_by(41, k => Point.near(middle + downwind.perpendicular() * F32(k - 20) / 2))
  )
  expect air.breeze_felt(walls, middle + downwind * 4) == Vec2.zero()
  expect air.breeze_felt(walls, middle - downwind * 4) == air.breeze
}

test "a gust goes the way that it's fanned, further if it's harder, and then dies" {
  walls = Walls(Ground(_ => true))
  var soft = Air(1), hard = Air(1)
  soft.fan(walls, Point.near(vec2(100, 100)), vec2(0, 1), 0)
  hard.fan(walls, Point.near(vec2(100, 100)), vec2(0, 1), 1)
  for _ in 0..180 {
    soft.step(walls)
    hard.step(walls)
  }

  expect soft.gusts.count(gust => 110 < gust.at.place().y < 130) == motes_per_gust
  expect hard.gusts.count(gust => gust.at.place().y > 135) == motes_per_gust

  for _ in 0..60 { hard.step(walls) }
  expect hard.gusts.is_empty()
}

test "fanning stirs no air on the far side of a line that runs past the grill" {
  var walls = Walls(Ground(_ => true)), air = Air(1)
  walls.set_line(List.filled_by(200, k => Point.near(vec2(50 + F32(k) / 2, 102))))
  air.fan(walls, Point.near(vec2(100, 100)), vec2(1, 0), 1)
  for _ in 0..30 { air.step(walls) }
  expect air.gusts.count(gust => gust.at.place().y > 102) == 0
  expect air.gusts.size == motes_per_gust
}

test "however it's fanned, all of a gust stays inside any wall that rings the grill" (
  fence: Fence,
  radius: Radius,
  angle: u8,
  strength: u8,
) {
  middle = vec2(100, 100)
  walls = ring_round(middle, F32(radius), fence)
  var air = Air(1)
  air.fan(walls, Point.near(middle), direction(F32(angle)), F32(strength) / 255)
  for _ in 1..gust_ticks {
    air.step(walls)
    expect air.gusts.count(gust => (gust.at.place() - middle).length() < F32(radius))
      == motes_per_gust
  }
}

test "a grill that the line is standing on can still be fanned" {
  var walls = Walls(Ground(_ => true)), air = Air(1)
  walls.set_line([Point.near(vec2(100, 100))])
  air.fan(walls, Point.near(vec2(100, 100)), vec2(1, 0), 1)
  for _ in 0..30 { air.step(walls) }
  expect air.gusts.size == motes_per_gust
}
