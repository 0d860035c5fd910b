// Shows the player what there is to drag: a ring round the line's tail, and dots to its mark.
import gpu
import graphics { RenderPass }
import shading { Quad, Vec2, abs, rgb, sin, vec2 }
import ../rules/night { Night }
import ./shot { Shot }

data Ring { center: Vec2, radius: F32, half_width: F32 }

pub fn lantern_place(night: Night) -> Vec2 { night.tail().place() - vec2(0, 0.8) }

pub fn draw(edit pass: RenderPass, shot: Shot, night: Night) {
  if night.outcome() is not none { return }

  unit = shot.screen_unit()
  pulse = if night.lantern.is_held { 12 } else { 17 + sin(shot.seconds * 4) * 2 }
  var rings: List<Ring> = [
    Ring { center: lantern_place(night), radius: 0, half_width: unit * 5 },
    Ring { center: lantern_place(night), radius: unit * pulse, half_width: unit * 0.8 },
  ]

  if night.lantern.mark is some(mark) {
    rings.push(Ring { center: mark, radius: unit * 7, half_width: unit * 0.6 })
  }

  path = night.lantern.path
  for k in 4..path.size - 4 by 3 {
    // A path is a staircase of cells, so each dot goes between two of its steps.
    center = path[path.size - k + 1].mix(path[path.size - k - 3], 0.5)
    rings.push(Ring { center, radius: 0, half_width: unit * 1.5 })
  }

  pass.draw_quads(
    gpu.Buffer.of(rings),
    :alpha,
    ring => Quad.square(ring.center, ring.radius + ring.half_width + shot.pixel),
    (pixel, ring) => {
      distance = abs((pixel.position_2d() - ring.center).length() - ring.radius) - ring.half_width
      rgb(0.35, 2.2, 1.1).with_alpha(shot.cover(distance))
    },
  )
}
