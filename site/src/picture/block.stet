// A box as it's seen from above and a little to the south: its top, and the walls that face us.
// Houses, buses and stages are all painted on these.
import shading { Quad, Rgb, Rgba, Vec2, direction, smoothstep, vec2 }
import ../town/shapes { Plot, to_box }
import ./shot { Shot }

pub data Block { plot: Plot, height: F32 }

// What a pixel shows. `top` is a place on the top, along the block's own sides. A place on a wall
// is `along` it and `down` from its upper edge. The rest are shares of the pixel.
pub data Hit { top: Vec2, along: F32, down: F32, on_top: F32, on_block: F32, in_shadow: F32 }

pub fn Block.quad(self) -> Quad {
  Quad.rectangle(@plot.center, (@plot.half_size + @height / 2 + 1.2) * 2, @plot.angle)
}

pub fn Block.hit(self, shot: Shot, place: Vec2) -> Hit {
  top = @plot.local(place + vec2(0, @height / 2))
  on_top = shot.cover(to_box(top, @plot.half_size, 0))

  // A pixel is on a wall if a short line going up the screen from it meets the top.
  up = vec2(0, -1).rotate(direction(0.001 - @plot.angle))
  (near, far) = ((-@plot.half_size - top) / up, (@plot.half_size - top) / up)
  enters = max(min(near.x, far.x), min(near.y, far.y))
  leaves = min(max(near.x, far.x), max(near.y, far.y))
  on_wall = shot.cover(max(max(enters - @height, enters - leaves), -leaves))
  edge = top + up * enters

  to_foot = @plot.distance_to(place - vec2(0.2, @height / 2))
  in_shadow = smoothstep(1, -0.3, to_foot) * 0.7
  Hit {
    top,
    along: edge.x + edge.y,
    down: enters,
    on_top,
    on_block: max(on_top, on_wall),
    in_shadow,
  }
}

pub fn Hit.paint(self, top: Rgb, wall: Rgb) -> Rgba {
  (wall.mix(top, @on_top) * @on_block).with_alpha(max(@on_block, @in_shadow))
}
