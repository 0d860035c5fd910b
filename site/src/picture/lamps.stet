// The town's own lights. They don't move, so their light and its shadows are worked out once.
import gpu
import graphics { RenderPass, Sampler, Texture }
import math { tau }
import random { Rng }
import shading { Camera2d, Quad, Rgb, Vec2, direction, exp, rgb, smoothstep, transparent, vec2 }
import ../rules/grid { Point, columns, rows }
import ../town/city { City }
import ../town/plan { Street, beach_x }
import ../town/shapes { between }
import ../town/venues { Occasion, Venue }
import ./shot { Shot }
import ./terrain { clearance_at }

// `reach` is how far its light goes, in cells.
pub data Lamp { place: Vec2, color: Rgb, reach: F32 }

const sodium = rgb(1, 0.52, 0.2)

const shop_colors = [
  rgb(0.45, 0.9, 1), rgb(1, 0.7, 0.4), rgb(0.35, 1, 0.6), rgb(0.75, 0.8, 1), rgb(1, 0.3, 0.55),
]

pub table venue_color(occasion: Occasion) -> Rgb {
  :bus_park => rgb(0.5, 0.75, 0.85)
  :wedding  => rgb(1, 0.42, 0.7)
  :football => rgb(0.55, 0.9, 0.8)
  :market   => rgb(1, 0.5, 0.3)
  :vigil    => rgb(0.3, 0.22, 0.2)
  :concert  => rgb(0.6, 0.3, 1.1)
  :film     => rgb(0.25, 0.55, 1.1)
  :dambe    => rgb(1.1, 0.36, 0.25)
}

pub fn put_up(city: City, edit rng: Rng) -> List<Lamp> {
  var lamps = List<Lamp>()
  for street in city.plan.streets {
    lamps.push(Lamp { place: roadside(street, edit rng), color: sodium * 0.9, reach: 19 })
    color = shop_colors[rng.below(shop_colors.size)]
    lamps.push(Lamp { place: roadside(street, edit rng), color, reach: 11 })
  }

  // Where streets meet, the side of one may be the middle of another.
  lamps.retain(lamp => city.clearance[Point.near(lamp.place).cell()] < 1.5)
  for venue in city.plan.venues { lamps.append(floodlights(venue)) }
  for y in 20..rows - 18 by 20 {
    lamps.push(Lamp {
      place: vec2(beach_x + 6, F32(y)),
      color: shop_colors[y / 20 % shop_colors.size] * 0.5,
      reach: 18,
    })
  }

  lamps
}

fn roadside(street: Street, edit rng: Rng) -> Vec2 {
  side = (street.to - street.from).normalize_or_zero().perpendicular() * (street.half_width - 0.4)
  street.from.mix(street.to, between(edit rng, 0.1, 0.9))
    + if rng.chance(0.5) { side } else { -side }
}

fn floodlights(venue: Venue) -> List<Lamp> {
  List.filled_by(6, k => Lamp {
    place: venue.center + direction(F32(k) * tau / 6) * vec2(19, 17),
    color: venue_color(venue.occasion) * 0.5,
    reach: 34,
  })
}

pub fn Lamp.quad(self) -> Quad { Quad.square(@place, @reach) }

pub fn Lamp.brightness_at(self, place: Vec2) -> F32 {
  nearness = (place - @place).length() / @reach
  smoothstep(1, 0.3, nearness) / (0.6 + nearness * nearness * 12)
}

// The light of all the lamps, over the whole town.
pub fn bake(lamps: gpu.Buffer<Lamp>, map: Texture) -> Texture {
  sampler = Sampler { repeats: false, mipmaps: false }
  graphics.create_texture_by_drawing(
    columns * 2,
    rows * 2,
    transparent,
    sampler: sampler,
    draw: (edit pass) => {
      pass.camera = Camera2d { top_left: Vec2.zero(), size: vec2(columns, rows) }
      pass.draw_quads(
        lamps,
        :add,
        lamp => lamp.quad(),
        (pixel, lamp) => {
          place = pixel.position_2d()
          lamp.color.with_alpha(lamp.brightness_at(place) * unshaded(map, lamp.place, place))
        },
      )
    },
  )
}

// Light fades as it goes into a block, so it catches the nearest walls and eaves.
fn unshaded(map: Texture, from: Vec2, to: Vec2) -> F32 {
  var blocked: F32 = 0
  for k in 1..=8 {
    blocked += smoothstep(0, -1, clearance_at(map, from.mix(to, F32(k) / 8)))
  }

  exp(-blocked / 8 * (to - from).length() * 0.3)
}

// Adds the light of lamps that move or flicker, which cast no shadows.
pub fn shine(edit pass: RenderPass, lamps: List<Lamp>) {
  pass.draw_quads(
    gpu.Buffer.of(lamps),
    :add,
    lamp => lamp.quad(),
    (pixel, lamp) => lamp.color.with_alpha(lamp.brightness_at(pixel.position_2d())),
  )
}

// Draws the lamps themselves, as bright points.
pub fn draw_bulbs(edit pass: RenderPass, shot: Shot, lamps: gpu.Buffer<Lamp>) {
  pass.draw_quads(
    lamps,
    :add,
    lamp => Quad.square(lamp.place, 2),
    (pixel, lamp) => {
      distance = (pixel.position_2d() - lamp.place).length()
      (
        lamp.color * (shot.cover(distance - 0.2) * 4 + smoothstep(2, 0, distance).powi(3) * 0.3)
      ).opaque()
    },
  )
}
