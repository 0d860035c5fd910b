import math { tau }
import random
import ../town/city { City }
import ../town/plan { beach_x }
import ../town/shapes { between }
import ./helpers { junction }

fn grow(
  edit lantern: Lantern,
  ground: Ground,
  people: Int,
  from: Vec2 = vec2(20, 100),
) -> List<Vec2> {
  var tail = Point.near(from), places = List<Vec2>()
  for k in 0..people {
    if k % 5 == 0 {
      var routes = Routes(tail.cell())
      lantern.find_way(ground, edit routes)
    }

    tail = lantern.next_place(ground, tail)
    places.push(tail.place())
  }

  places
}

test "a line that's left alone goes on down the street, in loops" {
  var lantern = Lantern(vec2(1, 0))
  places = grow(edit lantern, Ground(place => (place.y - 100).abs() < 6), 500)
  expect places[499].x > 100
  expect List.filled_by(499, k => places[k + 1].x - places[k].x).any(advance => advance < -0.3)
}

test "a line grows round a corner to the mark, which is then forgotten" {
  ground = junction()
  var lantern = Lantern(vec2(1, 0))
  lantern.pull(ground, Point.near(vec2(20, 100)), vec2(60, 60))
  lantern.let_go()
  expect grow(edit lantern, ground, 300).any(place => (place - vec2(60, 60)).length() < 4)
  expect lantern.mark is none
}

test "a hand over a roof marks the street beside it" {
  var lantern = Lantern(vec2(1, 0))
  lantern.pull(junction(), Point.near(vec2(20, 100)), vec2(20, 50))
  expect lantern.mark == vec2(20, 94)
}

// Any hundred people in a row may be the whole line, once those in front have been served.
test "however a line comes to an end of the beach, it stays spread out there and comes away" (
  seed: u32,
) {
  set_time_limit(120s)
  ground = City(seed).ground
  var rng = random.new(seed)
  for _ in 0..50 {
    edge: F32 = if rng.chance(0.5) { 0 } else { grid.rows }
    from = vec2(beach_x + between(edit rng, 0, 22), (edge - between(edit rng, 0, 40)).abs())
    if not ground.is_open(Point.near(from)) { continue }
    var lantern = Lantern(direction(between(edit rng, 0, tau)))
    lantern.strokes = rng.below(5000)
    places = grow(edit lantern, ground, 600, from: from)
    for k in 0..400 {
      if (places[k].y - edge).abs() > 12 { continue }
      expect places[k..k + 200].any(place => (place.y - edge).abs() > 15)
      for first in max(k - 99, 0)..=k by 11 {
        expect places[first..first + 100].any(place => (place - places[first]).length() > 10)
      }
    }
  }
}
