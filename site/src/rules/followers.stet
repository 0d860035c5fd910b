// People who have smelled the smoke, and are hurrying to the end of the line.
import shading { Vec2, direction, mix, random, sin }
import ./crowd { Customer, times_in }
import ./grid { Point, Step, ticks_per_second }
import ./ground { Ground }
import ./routes { Routes, heading_along }

const ticks_between_looks = 10

pub data Follower { customer: Customer, at: Point, velocity: Vec2 = Vec2.zero() }

pub spec fn times_among(followers: [Follower], number: Int) -> Int {
  followers.count(follower => follower.customer.number == number)
}

pub fn set_off(edit followers: List<Follower>, customers: [Customer]) {
  claim every number: Int {
    times_among(followers, number)
      == times_among(old followers, number) + times_in(customers, number)
  }

  for customer in customers {
    followers.push(Follower { customer, at: customer.smelled_at })
  }
}

pub fn Follower.hurry(edit self, ground: Ground, edit to_tail: Routes, now: Int) {
  claim @customer == old @customer

  if (now + @customer.number) % ticks_between_looks == 0 {
    to_tail.extend_to(ground, @at.cell())
    heading = heading_along(ground, @at.place(), to_tail.path(@at.cell(), 10))

    // Everyone has their own pace and weave, so that they spread out along the way.
    weave = direction(sin(grid.seconds(now) * 2 + F32(@customer.number % 100)) * 0.5)
    @velocity = @velocity.mix(heading.rotate(weave) * mix(10, 17, random(@customer.number)), 0.6)
  }

  @at = ground.walk(@at, Step.along(@velocity / ticks_per_second))
}

pub fn Follower.has_reached(self, tail: Point) -> Bool { @at.distance_to(tail) < 1.6 }
