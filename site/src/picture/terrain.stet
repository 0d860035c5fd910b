// The ground: red earth, tarmac, walled yards, and the beach and the lagoon.
import gpu
import graphics { RenderPass, Texture }
import shading { Quad, Rgb, Vec2, abs, fract, noise, rgb, rgba, sin, smoothstep, vec2 }
import ../rules/grid { columns, distance_to_an_end, rows }
import ../town/city { City }
import ../town/plan { Street, beach_x, shore_x }
import ../town/shapes
import ./shot { Shot }

// `map` has a pixel for each cell. Its red is the clearance, and its green is the distance to
// tarmac.
pub type Terrain { pub readonly map: Texture, roads: gpu.Buffer<Street> }

pub fn Terrain.new(city: City) -> Terrain {
  clearance = gpu.Buffer.of(city.clearance)
  roads = gpu.Buffer.of(city.plan.streets.filter(street => street.is_paved))
  map = graphics.create_writable_texture(columns, rows)
  map.fill((x, y) => {
    var to_tarmac: F32 = 9
    for road in roads.items() {
      to_tarmac = min(to_tarmac, road.distance_to(vec2(F32(x), F32(y)) + 0.5))
    }

    rgba(clearance.items()[y * columns + x], to_tarmac, 0, 1)
  })

  Terrain { map, roads }
}

pub fn town_uv(place: Vec2) -> Vec2 { place / vec2(columns, rows) }

pub fn clearance_at(map: Texture, place: Vec2) -> F32 { map.sample(town_uv(place)).r }

pub fn Terrain.draw(self, edit pass: RenderPass, shot: Shot, lights: Texture) {
  pass.fill(pixel => {
    place = pixel.position_2d()
    light = shot.sky + shot.lamplight(lights, place)
    land = land_color(@map, shot, place) * light
    depth = place.x - shore_x(place.y) + sin(shot.seconds * 0.8 + place.y * 0.2) * 0.4
    if depth < 0 {
      land
    } else {
      land.mix(lagoon(shot, place, depth, light), smoothstep(0, 0.6, depth))
    }
  })

  pass.draw_quads(
    @roads,
    :alpha,
    road => Quad.stroke(road.from, road.to, 0.6),
    (pixel, road) => {
      place = pixel.position_2d()
      to_dash = abs(fract((place - road.from).length() / 5) - 0.5) * 5 - 1.2
      paint = shot.cover(max(shapes.to_segment(place, road.from, road.to) - 0.12, to_dash))
      (shot.sky + shot.lamplight(lights, place)).with_alpha(paint * (0.1 + noise(place * 2) * 0.3))
    },
  )
}

fn land_color(map: Texture, shot: Shot, place: Vec2) -> Rgb {
  here = map.sample(town_uv(place))
  (patches, grit) = (noise(place * 0.22), noise(place.rotate(vec2(1.7, 1.1))))
  earth = rgb(0.15, 0.075, 0.06).mix(rgb(0.19, 0.11, 0.085), patches)
  tarmac = rgb(0.095, 0.095, 0.11) * (0.8 + patches * 0.4)
  street = earth
    .mix(tarmac, smoothstep(-1.2, -1.7, here.g + patches + grit * 0.5))
    .mix(rgb(0.5, 0.38, 0.24), smoothstep(beach_x - 5, beach_x + 3, place.x + patches * 4))

  // Each block is a walled compound, and the street is darker at the foot of its wall. Another
  // wall closes each end of the beach.
  clearance = min(here.r, distance_to_an_end(place))
  shaded = street * (0.45 + 0.55 * smoothstep(-0.2, 1.8, clearance))
  yard = rgb(0.05, 0.075, 0.05).mix(rgb(0.11, 0.08, 0.06), patches)
  compound = rgb(0.46, 0.4, 0.35).mix(yard, shot.cover(clearance + 0.45))
  shaded.mix(compound, shot.cover(clearance)) * (0.92 + grit * 0.16)
}

// Waves roll in along the shore, and their crests catch the sky.
fn lagoon(shot: Shot, place: Vec2, depth: F32, light: Rgb) -> Rgb {
  swell = noise(place * vec2(0.15, 0.1) + shot.seconds * 0.1)
  chop = noise(place * vec2(0.9, 0.3) + vec2(shot.seconds * 0.7, 0))
  wave = 0.5 + sin(depth * 1.5 + swell * 9 + shot.seconds * 1.3) * 0.5
  crest = wave.powi(8) * smoothstep(0.3, 0.9, chop)
  foam = smoothstep(1.6, 0.3, depth) + crest * smoothstep(9, 2, depth)
  rgb(0.04, 0.26, 0.3) * light * (0.7 + wave * 0.3 + swell * 0.4)
    + shot.sky * (crest * 0.6)
    + light * (foam * 0.6)
}
