import shading { direction, vec2 }
import ./grid { Step }
import ./ground { Ground }
import ./walls { Walls }

test "the grill is seven stops back, unless someone at the counter would be standing on it" (
  facing: u8,
  headings: List<u8>,
) {
  var walls = Walls(Ground(_ => true))
  var cart = Cart(Point.near(vec2(288, 160)), direction(F32(facing)))
  for heading in headings {
    step = Step.along(direction(F32(heading)) * spacing)
    for _ in 0..4 {
      cart.roll_to(Stop { at: walls.ground.walk(cart.counter(), step), has_lamp: true })
      walls.set_line([cart.counter()])
      expect walls.is_clear(cart.grill()) and cart.trail.any(stop => stop.at == cart.grill())
      usual = cart.trail[cart.trail.size - 8].at
      if walls.is_clear(usual) { expect cart.grill() == usual }
    }
  }
}
