import shading { Vec2, vec2 }
import ./helpers { junction }

// Releases 200 wisps, fans them east twice, and returns where they are five seconds later.
fn fanned_east(walls: Walls) -> List<Vec2> {
  grill = Point.near(vec2(25, 99))
  var smoke = Smoke(), air = Air(1)
  for _ in 0..200 { smoke.release(grill) }
  for tick in 0..300 {
    if tick == 30 or tick == 70 { air.fan(walls, grill, vec2(1, 0), 1) }
    air.step(walls)
    smoke.step(walls, air)
  }

  smoke.wisps.map(wisp => wisp.at.place())
}

test "fanned smoke goes down the street, and past a side street" {
  places = fanned_east(Walls(junction()))
  expect places.count(place => place.x > 66) > 160
  expect places.count(place => place.y < 94) < 20
}

test "a line that's bent across the street funnels smoke round the corner" {
  var walls = Walls(junction())
  walls.set_line(
    List.filled_by(70, k => Point.near(vec2(46, 86) + direction(F32(k) * 0.0225) * 21))
  )
  places = fanned_east(walls)
  expect places.count(place => place.x > 67) == 0
  expect places.count(place => place.y < 94) > 150
}

test "smoke is smelled where it is, until it's inhaled or fades" {
  (walls, air) = (Walls(junction()), Air(1))
  (here, there) = (Point.near(vec2(25, 99)), Point.near(vec2(26, 99)))
  var smoke = Smoke()
  smoke.release(here)
  expect smoke.reaches(here.cell()) and not smoke.reaches(there.cell())

  smoke.release(there)
  smoke.inhale([here.cell()])
  expect smoke.reaches(there.cell()) and not smoke.reaches(here.cell())

  for _ in 0..wisp_ticks { smoke.step(walls, air) }
  expect smoke.wisps.is_empty()
}
