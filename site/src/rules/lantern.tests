// A street that goes east along y = 100, and has a side street that goes north at x = 60.
fn junction() -> Ground {
  Ground(place => (place.y - 100).abs() < 6 or ((place.x - 60).abs() < 6 and place.y < 100))
}

fn grow(edit lantern: Lantern, ground: Ground, people: Int) -> List<Vec2> {
  var tail = Point.near(vec2(20, 100)), places = List<Vec2>()
  for k in 0..people {
    if k % 5 == 0 {
      var routes = Routes(tail.cell())
      lantern.find_way(ground, edit routes)
    }

    tail = lantern.next_place(ground, tail)
    places.push(tail.place())
  }

  places
}

test "a line that's left alone goes on down the street, in loops" {
  var lantern = Lantern(vec2(1, 0))
  places = grow(edit lantern, Ground(place => (place.y - 100).abs() < 6), 500)
  expect places[499].x > 100
  expect List.filled_by(499, k => places[k + 1].x - places[k].x).any(advance => advance < -0.3)
}

test "a line grows round a corner to the mark, which is then forgotten" {
  ground = junction()
  var lantern = Lantern(vec2(1, 0))
  lantern.pull(ground, Point.near(vec2(20, 100)), vec2(60, 60))
  lantern.let_go()
  expect grow(edit lantern, ground, 300).any(place => (place - vec2(60, 60)).length() < 4)
  expect lantern.mark is none
}

test "a hand over a roof marks the street beside it" {
  var lantern = Lantern(vec2(1, 0))
  lantern.pull(junction(), Point.near(vec2(20, 100)), vec2(20, 50))
  expect lantern.mark == vec2(20, 94)
}
