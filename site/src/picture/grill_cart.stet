// The cart, with its bed of coals and three rows of skewers, and the raffia fan.
import gpu
import graphics { RenderPass }
import shading {
  Quad, Rgb, Rgba, Vec2, abs, floor, fract, mix, noise, rgb, sin, smoothstep, step, vec2,
}
import ../rules/grid
import ../rules/grill { row_count }
import ../rules/night { Night }
import ../town/shapes { Plot, to_box }
import ./block { Block }
import ./lamps { Lamp }
import ./shot { Shot }

const half_size: Vec2 = vec2(2.1, 1.3)
const row_width: F32 = 1.25

// `flare` fades from 1 to 0 after the coals are fanned.
data GrillCart { block: Block, heats: [F32; row_count], flare: F32 }

fn flare(night: Night) -> F32 {
  smoothstep(0.7, 0, grid.seconds(night.now - night.air.fanned_at))
}

pub fn coal_light(night: Night, shot: Shot) -> Lamp {
  brightness = 1.7 + noise(vec2(shot.seconds * 6, 0)) * 0.6 + flare(night) * 1.2
  Lamp { place: night.cart.shown_at, color: rgb(1, 0.3, 0.05) * brightness, reach: 13 }
}

pub fn draw(edit pass: RenderPass, shot: Shot, night: Night) {
  heading = night.cart.counter().place() - night.cart.shown_at
  plot = Plot {
    center: night.cart.shown_at - vec2(0, 0.4),
    half_size,
    angle: heading.y.atan2(heading.x),
  }

  var cart = GrillCart {
    block: Block { plot, height: 0.8 },
    heats: [0; row_count],
    flare: flare(night),
  }

  for row in 0..row_count { cart.heats[row] = night.grill.heat(row, night.now) }

  pass.draw_quads(
    gpu.Buffer.of([cart]),
    :alpha,
    one => one.block.quad(),
    (pixel, one) => one.color_at(shot, pixel.position_2d()),
  )
  draw_fan(edit pass, night)
}

fn GrillCart.color_at(self, shot: Shot, place: Vec2) -> Rgba {
  hit = @block.hit(shot, place)
  in_bed = shot.cover(to_box(hit.top, half_size - 0.2, 0.1))
  top = rgb(0.1, 0.07, 0.06).mix(@skewers_over(@coals(shot, hit.top), shot, hit.top), in_bed)
  side = rgb(0.02, 0.3, 0.1).mix(rgb(0.7, 0.6, 0.45), step(0.6, fract(hit.along * 0.7)))
  hit.paint(top, side)
}

fn GrillCart.coals(self, shot: Shot, top: Vec2) -> Rgb {
  ember = noise(top * 4) * (0.5 + noise(top * 1.5 + shot.seconds * 1.5)) + @flare * 0.3
  rgb(0.5, 0.03, 0.005) + rgb(3, 0.55, 0.04) * (ember * ember)
}

// A row darkens as it gets ready to turn, and jumps when it's turned.
fn GrillCart.skewers_over(self, coals: Rgb, shot: Shot, top: Vec2) -> Rgb {
  row = floor(top.x / row_width + 1.5)
  heat = @heats[row.to_int_clamped(0, row_count - 1)]
  across = abs(top.x - (row - 1) * row_width) - 0.23
  along = top.y + sin(heat * 200) * smoothstep(0.08, 0, heat) * 0.3
  stick = shot.cover(abs(across) - 0.03)
  meat = shot.cover(to_box(vec2(across, along), vec2(0.17 + sin(along * 15) * 0.04, 0.85), 0.1))
  coals
    .mix(rgb(0.9, 0.7, 0.4), stick)
    .mix(rgb(0.4, 0.09, 0.06).mix(rgb(0.08, 0.02, 0.005), heat), meat)
}

// The fan shows behind the grill while it's flapping.
fn draw_fan(edit pass: RenderPass, night: Night) {
  (heading, strength) = (night.air.fanned_toward, flare(night))
  flap = sin(strength * 12)
  quad = Quad {
    center: night.cart.shown_at - vec2(0, 0.8) - heading * (3 - flap * 0.6),
    across: heading.perpendicular() * 1.3,
    down: heading * mix(0.5, 1.2, abs(flap)),
  }

  pass.draw_quads(
    gpu.Buffer.of([quad]),
    :alpha,
    fan => fan,
    (pixel, _) => {
      radius = (pixel.uv - 0.5).length() * 2
      weave = rgb(0.6, 0.42, 0.16).mix(rgb(0.2, 0.08, 0.03), step(0.6, fract(radius * 2.2)))
      weave.with_alpha(smoothstep(1, 0.9, radius) * smoothstep(0, 0.2, strength))
    },
  )
}
