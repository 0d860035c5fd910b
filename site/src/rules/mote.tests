import shading { vec2 }
import ./ground { Ground }

// A field with a line of people across it, who stand `gap` apart.
fn field_with_line(from: Vec2, gap: Vec2) -> Walls {
  var walls = Walls(Ground(_ => true))
  walls.set_line(List.filled_by(400, k => Point.near(from + gap * F32(k))))
  walls
}

// Where a mote is after a second, if it's held to this velocity and not allowed to swerve.
fn forced(walls: Walls, from: Vec2, velocity: Vec2) -> Vec2 {
  var mote = Mote(Point.near(from), velocity, 100, 0)
  for _ in 0..60 { mote.drift(walls) }
  mote.at.place()
}

test "a mote crosses open ground at its own speed" {
  expect forced(Walls(Ground(_ => true)), vec2(5, 5), vec2(15, 0)) == vec2(20, 5)
}

test "no gale blows a mote through a thin diagonal fence" {
  walls = Walls(Ground(place => place.x + place.y != 30))
  for k in 0..100 {
    end = forced(walls, vec2(14.9, 13.9), direction(F32(k) * 0.0157) * 900)
    expect end.x.floor() + end.y.floor() < 29
  }
}

test "a tight line stops a mote, and a loose one lets it through" {
  tight = field_with_line(vec2(20, 0), vec2(0, 0.5))
  loose = field_with_line(vec2(20, 0), vec2(0, 4))
  expect forced(tight, vec2(10, 10.5), vec2(30, 0)).x < 19
  expect forced(loose, vec2(10, 10.5), vec2(30, 0)).x == 40
}

test "a line that sweeps over a mote ends it, and leaves nothing behind" {
  var walls = field_with_line(vec2(20, 0), vec2(0, 0.5))
  var mote = Mote(Point.near(vec2(22, 9)), Vec2.zero(), 100, 0)
  for k in 0..10 {
    walls.set_line(walls.line.map(person => Point.clamped(person.x + 512, person.y)))
    mote.drift(walls)
  }

  expect mote.life == 0
  expect walls.is_clear(mote.at)
}

test "a mote that meets a slanting line runs along it, and keeps most of its speed" {
  walls = field_with_line(vec2(20, 0), vec2(0.3, 0.3))
  var mote = Mote(Point.near(vec2(10, 10)), vec2(25, 0), 100, 0)
  for _ in 0..90 {
    mote.swerve(walls)
    mote.drift(walls)
  }

  expect mote.at.place().y > 20 and mote.velocity.length() > 20
}
