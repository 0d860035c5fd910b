// A speck that rides the air. Both the smoke and the fan's gusts are made of these. Only `drift`
// can move one, so whatever is done to its velocity, it can't be blown through a wall.
import shading { Vec2, direction }
import ./grid { Point, Step, ticks_per_second }
import ./walls { Walls, is_on_the_way }

// `velocity` is in cells a second. `life` is the ticks that it has left, and `seed` gives it its
// own quirks.
pub type Mote {
  pub readonly at: Point,
  pub velocity: Vec2,
  pub readonly life: Size,
  pub readonly seed: Int,
}

pub fn Mote.new(at: Point, velocity: Vec2, life: Size, seed: Int) -> Mote {
  Mote { at, velocity, life, seed }
}

// A mote ends if someone in line steps onto it. It could otherwise come out on their other side.
pub fn Mote.drift(edit self, walls: Walls) {
  claim @life == if walls.is_clear(old @at) { max(old @life - 1, 0) } else { 0 }
  claim if @life > 0 { has_kept_out(walls, old @at, @at) }

  if not walls.is_clear(@at) {
    @life = 0
    return
  }

  @life = max(@life - 1, 0)
  @at = walls.slide(@at, Step.along(@velocity / ticks_per_second))
}

// No part of this move was in a building, or within half a cell of anyone in line.
pub spec fn has_kept_out(walls: Walls, from: Point, to: Point) -> Bool {
  every point: Point {
    if is_on_the_way(point, from, to) {
      walls.ground.is_open(point) and every person in walls.line { not point.touches(person) }
    }
  }
}

// So smoke never gets between two people who are packed tightly, however the line is turned.
pub proof fn never_slips_between(
  walls: Walls,
  from: Point,
  to: Point,
  a: Point,
  b: Point,
  point: Point,
) {
  require has_kept_out(walls, from, to) and is_on_the_way(point, from, to)
  require walls.line.has(a) and walls.line.has(b) and a.touches(b)
  claim not (min(a.x, b.x) <= point.x <= max(a.x, b.x)
    and min(a.y, b.y) <= point.y <= max(a.y, b.y))
}

const swerve_angle = 0.22
const most_swerves = 8

// Air turns aside before it meets a wall, and runs along it. That's what lets a curved line funnel
// smoke round a corner. It takes the smallest turn that's clear, and a sharp one costs it speed.
pub fn Mote.swerve(edit self, walls: Walls) {
  if @is_clear_ahead(walls, @velocity) { return }

  favorite_side: F32 = if @seed % 2 == 0 { 1 } else { -1 }
  for swerves in 1..=most_swerves {
    angle = F32(swerves) * swerve_angle
    for side in [favorite_side, -favorite_side] {
      turned = @velocity.rotate(direction(angle * side))
      if @is_clear_ahead(walls, turned) {
        @velocity = turned * (1 - angle * angle * 0.2)
        return
      }
    }
  }

  @velocity *= -0.2
}

// A faster mote looks further ahead.
fn Mote.is_clear_ahead(self, walls: Walls, velocity: Vec2) -> Bool {
  walls.is_clear(Point.near(@at.place() + velocity * 0.05))
    and walls.is_clear(Point.near(@at.place() + velocity * 0.11))
}
