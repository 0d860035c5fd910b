import shading { sin, vec2 }

const counter = Point.near(vec2(100, 100))
const grill = Point.near(vec2(96.5, 100)).cell()

// Eighty people in a straight line, going east from the counter.
fn straight_line() -> List<Point> {
  List.filled_by(80, k => Point.near(vec2(100 + F32(k + 1) * 0.47, 100)))
}

fn is_tight(places: [Point]) -> Bool {
  for k, place in places {
    if not place.touches(if k == 0 { counter } else { places[k - 1] }) { return false }
  }

  true
}

test "a line that's left alone stands still" {
  var places = straight_line()
  shuffle(edit places, Ground(_ => true), counter, grill, none)
  expect places == straight_line()
}

test "the tail goes wherever it's dragged within reach, and the line stays tight" {
  ground = Ground(_ => true)
  hand = each(vec2(125, 80), vec2(110, 104), vec2(90, 120), vec2(115, 100))
  var places = straight_line()
  for _ in 0..240 {
    shuffle(edit places, ground, counter, grill, hand)
    expect is_tight(places)
  }

  expect (places[79].place() - hand).length() < 1.5
}

test "a line that's dragged past a building wraps round its corner" {
  ground = Ground(place => place.x > 120 or place.y > 95)
  var places = straight_line()
  for _ in 0..300 { shuffle(edit places, ground, counter, grill, vec2(110, 40)) }
  expect places.all(place => ground.is_open(place))
  expect places[79].place().y < 82 and is_tight(places)
}

test "a loose line draws itself tight" {
  ground = Ground(_ => true)
  var places = straight_line()
  places.remove_range(20, 30)
  shuffle(edit places, ground, counter, grill, none)
  expect not is_tight(places)
  for _ in 0..10 { shuffle(edit places, ground, counter, grill, none) }
  expect is_tight(places)
}

test "the line can be dragged right across the grill" {
  (ground, in_the_way) = (Ground(_ => true), vec2(130.5, 96.5))
  var places = straight_line()
  for _ in 0..600 {
    shuffle(edit places, ground, counter, Point.near(in_the_way).cell(), vec2(125, 75))
    expect is_tight(places)
  }

  expect places.all(place => (place.place() - in_the_way).length() > 5)
}
