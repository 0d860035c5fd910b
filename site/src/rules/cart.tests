import math { tau }
import random
import shading { direction, vec2 }
import ../town/city { City }
import ./grid { Step, ticks_per_second }
import ./ground { Ground }
import ./helpers { run_seconds }
import ./night { Night, night_near_the_beach }
import ./walls { Walls }

test "the grill is seven stops back, unless someone at the counter would be standing on it" (
  facing: u8,
  headings: List<u8>,
) {
  var walls = Walls(Ground(_ => true))
  var cart = Cart(Point.near(vec2(288, 160)), direction(F32(facing)))
  for heading in headings {
    step = Step.along(direction(F32(heading)) * spacing)
    for _ in 0..4 {
      cart.roll_to(Stop { at: walls.ground.walk(cart.counter(), step), has_lamp: true })
      walls.set_line([cart.counter()])
      expect walls.is_clear(cart.grill()) and cart.trail.any(stop => stop.at == cart.grill())
      usual = cart.trail[cart.trail.size - 8].at
      if walls.is_clear(usual) { expect cart.grill() == usual }
    }
  }
}

test "with no line, the cart creeps toward the mark and leaves no lamps" {
  city = City(1)
  var night = Night(city)
  night.pull_tail(city.plan.streets[1].to)
  night.let_go()
  run_seconds(edit night, 40)
  expect (night.cart.counter().place() - city.plan.streets[1].to).length() < 5
  expect not night.cart.trail.any(stop => stop.has_lamp)
}

// The pushes go on for three minutes, each from wherever the last one ended.
test "an empty cart reaches any mark ten meters off across open ground within 12 seconds" (
  seed: u32,
) {
  set_time_limit(120s)
  var night = Night(City(seed)), rng = random.new(seed)
  while night.now < 180 * ticks_per_second {
    (from, start, stops) = (night.tail().place(), night.now, night.cart.trail.size)
    mark = from + direction(F32(rng.float()) * tau) * 10
    ground = night.walls.ground
    if not (ground.is_open(Point.near(mark)) and ground.can_see(from, mark)) { continue }
    night.pull_tail(mark)
    night.let_go()
    while night.lantern.mark is not none {
      night.step()
      expect night.now - start <= 12 * ticks_per_second
    }

    expect (night.tail().place() - mark).length() < 4.5

    // It rolls no more than 48 cm in 16 ticks.
    trail = night.cart.trail
    expect trail.size - stops <= (night.now - start).ceil_div(16)
    for k in stops..trail.size { expect trail[k].at.distance_to(trail[k - 1].at) <= 0.48 }
  }
}

test "an empty cart stops at a mark that's still being held" {
  var night = night_near_the_beach()
  mark = night.tail().place() + direction(F32(each(0..8)) * tau / 8) * 10
  night.pull_tail(mark)
  run_seconds(edit night, 12)
  arrival = night.cart.counter()
  run_seconds(edit night, 5)
  expect night.cart.counter() == arrival and (arrival.place() - mark).length() < 4.5
}
