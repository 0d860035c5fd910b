// Points out what would otherwise be lost in the crowd: the cart, and whoever is about to give up.
// These shine by themselves, and keep their size on the screen however far the camera is.
import gpu
import graphics { RenderPass }
import shading { Quad, Rgb, Rgba, Vec2, abs, mix, rgb, sin, vec2 }
import ../rules/night { Night }
import ../rules/stall { warning_ticks }
import ../town/shapes { to_segment }
import ./shot { Shot }

const outline = rgb(0.004, 0.002, 0.004)
const white = rgb(1.7, 1.65, 1.55)
const red = rgb(1.6, 0.012, 0.012)

data Marker { center: Vec2, radius: F32 }

// A red bubble over each person who's turning red, which swells as their patience runs out.
fn warnings(night: Night, unit: F32) -> List<Marker> {
  var bubbles = List<Marker>()
  for k, queuer in night.line.stall.queue {
    if not queuer.is_about_to_give_up(night.now) { continue }
    ticks_left = queuer.leaves_at - night.now
    radius = unit * mix(7.5, 5, F32(ticks_left) / warning_ticks)
    bubbles.push(Marker { center: night.line.places[k].place() - vec2(0, 1.6 + radius), radius })
  }

  bubbles
}

// A white ring that goes right round the cart, with a pointer over it.
fn cart_ring(night: Night, unit: F32) -> Marker {
  Marker { center: night.cart.shown_at - vec2(0, 0.8), radius: max(3.2, unit * 22) }
}

pub fn draw(edit pass: RenderPass, shot: Shot, night: Night) {
  if night.outcome() is not none { return }

  unit = shot.screen_unit()
  pass.draw_quads(
    gpu.Buffer.of(warnings(night, unit)),
    :alpha,
    bubble => Quad.square(bubble.center, bubble.radius + unit * 2 + shot.pixel),
    (pixel, bubble) => {
      at = (pixel.position_2d() - bubble.center) / bubble.radius
      stroke = to_segment(at, vec2(0, -0.5), vec2(0, 0.05))
      exclamation = (min(stroke, (at - vec2(0, 0.52)).length()) - 0.13) * bubble.radius
      color = red.mix(white, shot.cover(exclamation))
      outlined(color, (at.length() - 1) * bubble.radius, unit, shot)
    },
  )

  pass.draw_quads(
    gpu.Buffer.of([cart_ring(night, unit)]),
    :alpha,
    ring => Quad.square(ring.center, ring.radius + unit * 30),
    (pixel, ring) => {
      at = pixel.position_2d() - ring.center
      above = -at.y - ring.radius - unit * (4 + sin(shot.seconds * 4) * 2)
      pointer = max(abs(at.x) * 0.85 - above * 0.53, above - unit * 16)
      outlined(white, min(abs(at.length() - ring.radius) - unit * 1.6, pointer), unit * 3.5, shot)
    },
  )
}

// A dark edge sets a shape off from the lamps and the smoke.
fn outlined(color: Rgb, distance: F32, width: F32, shot: Shot) -> Rgba {
  outline.mix(color, shot.cover(distance)).with_alpha(shot.cover(distance - width))
}
