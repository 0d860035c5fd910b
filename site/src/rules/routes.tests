import shading { vec2 }
import ./grid { Point }

fn cell_at(x: F32, y: F32) -> Cell { Point.near(vec2(x, y)).cell() }

// A yard 20 cells square, with a fence from its top that leaves a gap of two cells at the bottom.
fn fenced_yard() -> Ground {
  Ground(place => place.x < 20 and place.y < 20 and not (10 < place.x < 11 and place.y < 18))
}

test "a route goes round a fence by the shortest way" {
  ground = fenced_yard()
  routes = Routes.complete(ground, cell_at(5, 5))
  expect routes.distance(cell_at(15, 5)) == 13 + 10 + 13

  path = routes.path(cell_at(15, 5))
  expect path.size == 37 and path.last() == vec2(5.5, 5.5)
  expect path.all(place => ground.is_open(Point.near(place)))
  expect heading_along(ground, vec2(15.5, 5.5), path).y > 0.8
}

test "there's no route from a building, or round the edge of the map" {
  routes = Routes.complete(Ground(place => place.x < 2 or place.x > 574), cell_at(0, 5))
  expect routes.reaches(cell_at(1, 319))
  expect routes.distance(cell_at(3, 5)) is none
  expect routes.distance(cell_at(575, 4)) is none
}

test "a search goes no further than it's asked to" {
  var routes = Routes(cell_at(5, 5))
  routes.extend_to(fenced_yard(), cell_at(8, 5))
  expect routes.distance(cell_at(8, 5)) == 3
  expect not routes.reaches(cell_at(15, 5))
}
