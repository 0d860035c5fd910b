// Houses with corrugated roofs and lit windows, and the mango trees and palms between them.
import gpu
import graphics { RenderPass, Texture }
import shading {
  Quad, Rgb, Rgba, Vec2, abs, direction, floor, fract, noise, rgb, sign, sin, smoothstep, step,
  vec2,
}
import ../town/houses { Compounds, Tree }
import ../town/shapes { Plot, to_box }
import ./block { Block, Hit }
import ./shot { Shot, hash }

data House { block: Block, roof: Rgb, quirk: F32 }
pub type Roofs { houses: gpu.Buffer<House>, trees: gpu.Buffer<Tree> }

const rust = rgb(0.55, 0.2, 0.08)

const roof_colors = [
  rust,
  rust,
  rgb(0.7, 0.14, 0.1),
  rgb(0.46, 0.45, 0.43),
  rgb(0.46, 0.45, 0.43),
  rgb(0.1, 0.42, 0.3),
  rgb(0.12, 0.3, 0.5),
]

pub fn Roofs.new(compounds: Compounds) -> Roofs {
  Roofs {
    houses: gpu.Buffer.of(compounds.houses.map(plot => House(plot))),
    trees: gpu.Buffer.of(compounds.trees),
  }
}

// Old neighborhoods are rusty, and newer ones are painted.
fn House.new(plot: Plot) -> House {
  quirk = hash(plot.center.x, plot.center.y)
  newness = noise(plot.center / 70) * 5 + quirk * 5 - 1.5
  roof = roof_colors[newness.to_int_clamped(0, roof_colors.size - 1)]
  House { block: Block { plot, height: 1.7 }, roof, quirk }
}

pub fn Roofs.draw(self, edit pass: RenderPass, shot: Shot, lights: Texture) {
  pass.draw_quads(
    @houses,
    :alpha,
    house => house.block.quad(),
    (pixel, house) => house.color_at(shot, lights, pixel.position_2d()),
  )
  pass.draw_quads(
    @trees,
    :alpha,
    tree => Quad.square(tree.place, tree.radius * 1.2),
    (pixel, tree) => foliage(tree, shot, lights, pixel.position_2d()),
  )
}

fn House.color_at(self, shot: Shot, lights: Texture, place: Vec2) -> Rgba {
  hit = @block.hit(shot, place)
  lamplight = shot.lamplight(lights, place)
  wall = rgb(0.5, 0.4, 0.3) * (shot.sky * 0.5 + lamplight) * smoothstep(-0.3, 0.9, hit.down)
  hit.paint(
    @roofing(shot, hit.top) * (shot.sky + lamplight * 0.55),
    wall + @window_light(shot, hit),
  )
}

// A roof has four slopes, and the moon is in the north-west.
fn House.roofing(self, shot: Shot, top: Vec2) -> Rgb {
  to_eaves = @block.plot.half_size - top.abs()
  slope = if to_eaves.x < to_eaves.y and fract(@quirk * 7) < 0.6 {
    vec2(sign(top.x), 0)
  } else {
    vec2(0, sign(top.y))
  }

  moonlight = 1 + 0.5 * slope.rotate(direction(@block.plot.angle)).dot(vec2(-0.6, -0.8))
  along = top.cross(slope)
  ribs = 1 + sin(along * 11) * 0.16 * shot.detail(0.57)
  sheet = hash(floor(along / 1.14), @quirk * 90 + slope.y)
  weathered =
    @roof.mix(rust * 0.7, smoothstep(0.55, 1.1, noise(top * 0.5 + @quirk * 50) + sheet * 0.25))
  weathered * (moonlight * ribs * (0.85 + sheet * 0.3))
}

// A few rooms have a generator.
fn House.window_light(self, shot: Shot, hit: Hit) -> Rgb {
  room = hash(floor(hit.along / 1.7), @quirk * 70)
  pane = shot.cover(
    to_box(vec2((fract(hit.along / 1.7) - 0.5) * 1.7, hit.down - 0.9), vec2(0.33, 0.33), 0)
  )
  color = if room > 0.88 { rgb(0.3, 0.7, 1.1) } else { rgb(1.3, 0.65, 0.2) }
  color * (pane * step(0.93 - shot.mains * 0.43, room) * (1 - shot.dawn * 0.8))
}

fn foliage(tree: Tree, shot: Shot, lights: Texture, place: Vec2) -> Rgba {
  offset = (place - tree.place) / tree.radius
  leaves = noise(place * 1.5 + sin(shot.seconds + tree.place.x) * 0.12)
  frond =
    abs(sin((offset.y.atan2(offset.x + 1e-5) + offset.length() * 0.4) * 4.5 + tree.radius * 40))
  is_palm = fract(tree.radius * 31) < 0.4
  outline = if is_palm { 1.15 - frond * 0.9 } else { 0.72 + leaves * 0.35 }
  shine = if is_palm { 1.5 - frond } else { 0.5 + leaves * 0.8 - (offset.x + offset.y) * 0.35 }
  green = rgb(0.1, 0.34, 0.11) * shine * (shot.sky + shot.lamplight(lights, place) * 0.7)
  covered = shot.cover((offset.length() - outline) * tree.radius)
  (green * covered).with_alpha(max(covered, smoothstep(1.2, 0.6, offset.length()) * 0.5))
}
