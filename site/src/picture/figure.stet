// One person, as they're dressed and drawn.
import graphics { Fragment, Texture }
import shading { Quad, Rgb, Rgba, Vec2, abs, fract, mix, random, rgb, sin, smoothstep, step, vec2 }
import ../town/people { Stroll }
import ../town/shapes { to_box, to_segment }
import ../town/venues { Occasion }
import ./shot { Shot }

// `place` is where their feet are, before their stroll is added. `bounce` is how high they step or
// dance, and `glow` is the golden light on someone who has smelled the smoke.
pub data Figure {
  number: u32,
  place: Vec2,
  stroll: Stroll = Stroll {},
  cloth: Rgb,
  headwear: Rgb,
  quirk: F32,
  bounce: F32 = 0.06,
  glow: F32 = 0,
  opacity: F32 = 1,
}

const white = rgb(0.85, 0.85, 0.8)
const green = rgb(0.02, 0.5, 0.16)
const gold = rgb(0.95, 0.6, 0.08)

const prints = [
  white,
  green,
  gold,
  rgb(0.8, 0.08, 0.06),
  rgb(0.05, 0.2, 0.8),
  rgb(0.03, 0.55, 0.6),
  rgb(0.75, 0.1, 0.45),
  rgb(0.9, 0.27, 0.04),
  rgb(0.4, 0.6, 0.9),
]

pub fn Figure.new(number: Size, occasion: Occasion?, place: Vec2) -> Figure {
  quirk = random(number)
  (cloth, headwear) = match occasion {
    some(:wedding) => if quirk < 0.6 {
      (rgb(0.42, 0.07, 0.6), gold)
    } else {
      (white, rgb(0.8, 0.08, 0.3))
    }
    some(:football) => if quirk < 0.65 { (green, white) } else { (white, green) }
    some(:vigil) => (white, white)
    else => (prints[number % prints.size], prints[number / prints.size % prints.size])
  }

  Figure { number: u32(number), place, cloth, headwear, quirk }
}

fn Figure.feet(self, shot: Shot) -> Vec2 { @place + @stroll.offset(shot.seconds) }

fn Figure.stature(self) -> F32 { mix(0.85, 1.05, fract(@quirk * 13)) + @glow * 0.2 }

pub fn Figure.quad(self, shot: Shot) -> Quad {
  Quad.rectangle(@feet(shot) - vec2(0, 0.45), vec2(1.2, 2.2) * @stature(), 0)
}

pub fn Figure.color_at(self, pixel: Fragment, shot: Shot, lights: Texture) -> Rgba {
  // This is measured from the feet, with y going up.
  spot = vec2((pixel.uv.x - 0.5) * 1.2, 1.9 - pixel.uv.y * 2.2)
  beat = sin(shot.seconds * 6.3 + @quirk * 5)
  at = spot - vec2(beat * spot.y * 0.6, abs(beat)) * @bounce

  legs = shot.cover(to_segment(vec2(abs(at.x), at.y), vec2(0.11, 0.05), vec2(0.1, 0.4)) - 0.07)
  robe = shot.cover(to_box(at - vec2(0, 0.62), vec2(0.36 - at.y * 0.1, 0.42), 0.19))
  head = shot.cover((at - vec2(0, 1.2)).length() - 0.2)
  hat = shot.cover(@to_headwear(at))
  body = max(max(legs, robe), max(head, hat))

  pattern = step(0.5, sin(at.x * 19) * sin(at.y * mix(8, 24, @quirk))) * shot.detail(0.3) * 0.6
  color =
    rgb(0.2, 0.09, 0.045).mix(@cloth.mix(@headwear, pattern), robe * (1 - head)).mix(@headwear, hat)
  light =
    shot.sky * 1.5 + shot.lamplight(lights, pixel.position_2d()) + rgb(0.65, 0.42, 0.18) * @glow
  lit = color * light * (0.6 + at.y * 0.35 - at.x * 0.7)
  alpha = max(body, smoothstep(0.6, 0.2, (spot * vec2(1, 2.2)).length()) * 0.5)
  (lit * body).with_alpha(alpha * @opacity)
}

// Some wear a wide gele, some a cap, and the rest go bareheaded.
fn Figure.to_headwear(self, at: Vec2) -> F32 {
  style = fract(@quirk * 37)
  if style < 0.35 {
    return ((at - vec2(0.03, 1.42)) * vec2(0.55, 1)).length() - 0.17
  }

  if style < 0.65 { to_box(at - vec2(0, 1.38), vec2(0.18, 0.1), 0.04) } else { 9 }
}
