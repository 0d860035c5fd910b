// What every shader needs to know about the frame that's being drawn.
import graphics { Texture }
import math { tau }
import shading { Camera2d, Rgb, Vec2, fract, rgb, saturate, sin, smoothstep, vec2 }
import ../rules/grid
import ../rules/night { dawn_tick }
import ../town/power

// `pixel` is a pixel's width in cells. `dawn` rises from 0 to 1 as the night ends, `mains` is 0 in
// a power cut, and `sky` is the light that falls everywhere.
pub data Shot { view: Camera2d, pixel: F32, seconds: F32, dawn: F32, mains: F32, sky: Rgb }

pub fn Shot.new(view: Camera2d, pixels_high: Int, tick: Int) -> Shot {
  seconds = grid.seconds(tick)
  dawn = smoothstep(grid.seconds(dawn_tick) - 90, grid.seconds(dawn_tick) + 10, seconds)
  sky = rgb(0.075, 0.095, 0.23)
    .mix(rgb(0.3, 0.22, 0.42), dawn)
    .mix(rgb(0.95, 0.62, 0.5), dawn.powi(3))
  Shot {
    view,
    pixel: view.size.y / F32(pixels_high),
    seconds,
    dawn,
    mains: if power.is_on(tick) { 1 } else { 0 },
    sky,
  }
}

// This many cells are the same size on the screen, however far the camera is.
pub fn Shot.screen_unit(self) -> F32 { min(@view.size.x * 1.6, @view.size.y) / 800 }

// How much of a pixel a shape covers, given the distance to its edge.
pub fn Shot.cover(self, distance: F32) -> F32 { saturate(0.5 - distance / @pixel) }

// It fades to 0 as a pattern with this period gets too fine to show without shimmering.
pub fn Shot.detail(self, period: F32) -> F32 { smoothstep(period / 2, period / 4, @pixel) }

// Where a place is, in a texture that was drawn for this frame.
pub fn Shot.uv(self, place: Vec2) -> Vec2 { (place - @view.top_left) / @view.size }

// This levels off, so that a knot of lamps doesn't bleach the people in it.
pub fn Shot.lamplight(self, lights: Texture, place: Vec2) -> Rgb {
  light = lights.sample(@uv(place)).rgb()
  light * 1.25 / (1 + light.r * 0.45)
}

// A number from 0 to 1 that looks random. It takes floats, which a GPU is quickest at.
pub fn hash(a: F32, b: F32) -> F32 {
  mixed = fract(a * 0.1031 + b * 0.3713 + 0.17) * 31 + fract(b * 0.1379 + a * 0.713) * 17
  fract(mixed * (mixed + 3.3))
}

// A strong color, which goes once round the color wheel as `hue` rises by 1.
pub fn rainbow(hue: F32) -> Rgb {
  rgb(hue, hue + 0.33, hue + 0.67).map(turn => (0.55 + sin(turn * tau) * 0.45).powi(2))
}
