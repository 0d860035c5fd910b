// What stands in the squares: danfo buses, canopies, a pitch, a stage and so on.
import gpu
import graphics { RenderPass, Texture }
import shading { Rgb, Rgba, Vec2, abs, floor, fract, gray, noise, rgb, sin, smoothstep, step, vec2 }
import ../town/shapes { to_box }
import ../town/venues { Prop, Venue }
import ./block { Block, Hit }
import ./shot { Shot, hash, rainbow }

// The crowds are drawn over the grounded props, and under the overhead ones.
pub type Props { pub readonly grounded: gpu.Buffer<Prop>, pub readonly overhead: gpu.Buffer<Prop> }

pub fn Props.new(venues: [Venue]) -> Props {
  all = venues.flat_map(venue => venue.props)
  Props {
    grounded: gpu.Buffer.of(all.filter(prop => prop.kind.footing != :overhead)),
    overhead: gpu.Buffer.of(all.filter(prop => prop.kind.footing == :overhead)),
  }
}

pub fn draw(edit pass: RenderPass, shot: Shot, lights: Texture, props: gpu.Buffer<Prop>) {
  pass.draw_quads(
    props,
    :alpha,
    prop => block_of(prop).quad(),
    (pixel, prop) => {
      place = pixel.position_2d()
      color_of(
        prop,
        block_of(prop).hit(shot, place),
        shot,
        shot.sky + shot.lamplight(lights, place),
      )
    },
  )
}

fn block_of(prop: Prop) -> Block {
  height: F32 = match prop.kind {
    :bus => 1.7
    :stage => 1.2
    :canopy | :ring | :screen => 0.6
    :umbrella | :pitch => 0
  }

  Block { plot: prop.plot, height }
}

fn color_of(prop: Prop, hit: Hit, shot: Shot, light: Rgb) -> Rgba {
  size = prop.plot.half_size
  match prop.kind {
    :bus => danfo(hit, size, shot, light)
    :stage => stage(hit, size, shot)
    :screen => screen(hit, size, shot)
    :ring => ring(hit, size, shot, light)
    :canopy => canopy(hit, size, light)
    :umbrella => umbrella(hit.top, hash(prop.plot.center.x, prop.plot.center.y), shot, light)
    :pitch => pitch(hit.top, size, shot, light)
  }
}

fn danfo(hit: Hit, size: Vec2, shot: Shot, light: Rgb) -> Rgba {
  yellow = rgb(1.7, 0.62, 0.02) * light
  stripes = shot.cover(abs(abs(hit.top.y) - 0.4) - 0.16) * step(hit.top.x, size.x - 1.4)
  windscreen = shot.cover(to_box(hit.top - vec2(size.x - 0.7, 0), vec2(0.4, 1.25), 0.2))
  roof = yellow.mix(gray(0.015), stripes).mix(rgb(0.03, 0.08, 0.14), windscreen)
  window =
    shot.cover(to_box(vec2(fract(hit.along * 0.7) - 0.5, hit.down - 0.55), vec2(0.38, 0.3), 0.1))
  side = (yellow * 0.5).mix(rgb(0.02, 0.04, 0.07), max(window, shot.cover(1.4 - hit.down)))
  hit.paint(roof, side)
}

fn stage(hit: Hit, size: Vec2, shot: Shot) -> Rgba {
  tile = (hit.top / 2).map(floor)
  lit = rainbow(hash(tile.x + floor(shot.seconds), tile.y)) * 0.6
  in_tile = shot.cover(to_box(hit.top - tile * 2 - 1, vec2(0.85, 0.85), 0.1))
  to_speaker = (hit.top.abs() - size + 2).length()
  speaker = gray(0.02 + 0.08 * step(0.6, fract(to_speaker * 1.3)) * step(to_speaker, 1.6))
  boards = gray(0.02).mix(lit, in_tile).mix(speaker, step(size.x - 4, abs(hit.top.x)))
  hit.paint(
    boards,
    rainbow(hit.along * 0.05 + shot.seconds * 0.2) * smoothstep(0.6, 0, hit.down) * 2,
  )
}

// The film is always of a canoe, at sunset.
fn screen(hit: Hit, size: Vec2, shot: Shot) -> Rgba {
  at = hit.top - vec2(0, 1)
  ripple = (noise(at * vec2(0.5, 4) + shot.seconds) - 0.5) * step(0, at.y) * 2
  sky = rgb(1.4, 0.45, 0.25).mix(rgb(0.15, 0.25, 0.9), smoothstep(0, 5, abs(at.y) + ripple))
  sunset =
    sky.mix(rgb(2.4, 1.8, 0.7), shot.cover(vec2(at.x - 3 + ripple, abs(at.y) - 1.2).length() - 1.5))
  aboard = at - vec2(fract(shot.seconds / 40) * 28 - 14, 1)
  hull = max((aboard * vec2(0.25, 1)).length() - 0.7, -aboard.y - aboard.x * aboard.x * 0.04)
  paddler = min(
    to_box(aboard + vec2(0, 0.6), vec2(0.3, 0.7), 0.25),
    (aboard + vec2(0, 1.6)).length() - 0.27,
  )
  film = (sunset * (1 - step(0, at.y) * 0.45)).mix(gray(0.01), shot.cover(min(hull, paddler)))
  hit.paint(gray(0.02).mix(film, shot.cover(to_box(hit.top, size - 0.4, 0))), gray(0.01))
}

fn ring(hit: Hit, size: Vec2, shot: Shot, light: Rgb) -> Rgba {
  sand = rgb(0.6, 0.7, 0.45) * (0.8 + noise(hit.top * 1.5) * 0.3)
  circle = shot.cover(abs(hit.top.length() - 4) - 0.1)
  rope = shot.cover(abs(to_box(hit.top, size - 0.4, 0)) - 0.12)
  hit.paint(sand.mix(gray(1.8), max(circle, rope)) * light, rgb(0.3, 0.05, 0.04) * light)
}

fn canopy(hit: Hit, size: Vec2, light: Rgb) -> Rgba {
  slope = hit.top / size
  shade = if abs(slope.x) > abs(slope.y) { 0.75 + slope.x * 0.2 } else { 0.55 + slope.y * 0.1 }
  cloth = (light * 0.5 + rgb(0.3, 0.27, 0.25)) * shade
  fringe = cloth.mix(rgb(0.7, 0.4, 0.05), step(0.5, fract(hit.along)))
  painted = hit.paint(cloth, fringe)
  painted.rgb().with_alpha(painted.a * 0.9)
}

fn umbrella(offset: Vec2, quirk: F32, shot: Shot, light: Rgb) -> Rgba {
  panel = sin(offset.y.atan2(offset.x + 1e-5) * 4)
  cloth = rainbow(quirk).mix(gray(0.8), smoothstep(-0.1, 0.1, panel)) * (1 - offset.length() * 0.2)
  (cloth * (light * 0.6 + 0.3)).with_alpha(
    shot.cover(offset.length() - 2.3 + abs(panel) * 0.17) * 0.93
  )
}

fn pitch(offset: Vec2, size: Vec2, shot: Shot, light: Rgb) -> Rgba {
  goal_area = to_box(offset.abs() - vec2(size.x - 3.2, 0), vec2(2.5, 4.5), 0)
  to_center_lines = min(abs(offset.x), abs(offset.length() - 3))
  to_lines = min(to_center_lines, min(abs(to_box(offset, size - 0.7, 0)), abs(goal_area)))
  grass =
    rgb(0.06, 0.26, 0.07) * (0.8 + step(0.5, fract(offset.x / 5)) * 0.25 + noise(offset) * 0.2)
  (grass.mix(gray(0.9), shot.cover(to_lines - 0.1)) * light).with_alpha(
    shot.cover(to_box(offset, size, 0.5))
  )
}
