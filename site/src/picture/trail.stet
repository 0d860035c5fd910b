// The lamplit line: the lamps that people hold in the queue, and the stroke that they leave behind
// the cart.
import gpu
import graphics { RenderPass }
import shading { Quad, Vec2, abs, mix, rgb, sin, smoothstep, vec2 }
import ../rules/cart { Stop }
import ../rules/grid { Point }
import ../rules/night { Night }
import ../town/shapes { to_segment }
import ./lamps { Lamp }
import ./shot { Shot }

const flame = rgb(1, 0.5, 0.13)
const people_per_lamp = 8

data Stroke { from: Vec2, to: Vec2, radius: F32 }

pub fn oil_lamps(night: Night, shot: Shot) -> List<Lamp> {
  var lit = List<Lamp>()
  for k in 0..night.cart.trail.size by people_per_lamp {
    stop = night.cart.trail[k]
    if stop.has_lamp { lit.push(oil_lamp(stop.at.place(), k, 0.45, shot)) }
  }

  for k, queuer in night.line.stall.queue {
    if queuer.ticket % people_per_lamp != 0 { continue }
    lit.push(oil_lamp(night.line.places[k].place() - vec2(0.3, 1.9), queuer.ticket, 0.8, shot))
  }

  lit
}

fn oil_lamp(place: Vec2, number: Int, brightness: F32, shot: Shot) -> Lamp {
  flicker = 1 + sin(shot.seconds * 7 + F32(number)) * 0.15
  Lamp { place, color: flame * (brightness * flicker), reach: 6 }
}

pub fn draw(edit pass: RenderPass, shot: Shot, trail: [Stop]) {
  var strokes = List<Stroke>()
  for k in 2..trail.size by 2 {
    if trail[k].has_lamp {
      strokes.push(Stroke(trail[k - 2].at.place(), trail[k].at.place(), shot))
    }
  }

  pass.draw_quads(
    gpu.Buffer.of(strokes),
    :max,
    stroke => Quad.stroke(stroke.from, stroke.to, stroke.radius + shot.pixel),
    (pixel, stroke) => {
      ink = shot.cover(to_segment(pixel.position_2d(), stroke.from, stroke.to) - stroke.radius)
      (rgb(2.2, 0.7, 0.1) * ink).opaque()
    },
  )
}

// A dark band under the line sets it off from any crowd that it goes through.
pub fn draw_shadow(edit pass: RenderPass, line: [Point]) {
  places = gpu.Buffer.of(line.map(person => person.place() - vec2(0, 0.5)))
  pass.draw_quads(
    places,
    :alpha,
    place => Quad.square(place, 2.2),
    (pixel, _) => {
      rgb(0.03, 0.008, 0.004).with_alpha(smoothstep(0.5, 0.2, (pixel.uv - 0.5).length()) * 0.4)
    },
  )
}

// A stroke is thick or thin by its slant, as from a broad nib, and stays legible from far away.
fn Stroke.new(from: Vec2, to: Vec2, shot: Shot) -> Stroke {
  slant = abs((to - from).normalize_or_zero().dot(vec2(0.6, 0.8)))
  Stroke { from, to, radius: mix(0.35, 1, slant) * max(0.2, min(shot.pixel * 2, 2.2)) }
}
