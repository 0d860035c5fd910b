// Distances to simple shapes, which are negative inside them. They lay out the town, and the
// shaders draw with them too.
import random { Rng }
import shading { Vec2, direction, mix, saturate }

pub fn to_box(offset: Vec2, half_size: Vec2, rounding: F32) -> F32 {
  beyond = offset.abs() - half_size + rounding
  beyond.max(Vec2.zero()).length() + min(max(beyond.x, beyond.y), 0) - rounding
}

pub fn to_segment(place: Vec2, from: Vec2, to: Vec2) -> F32 {
  along = saturate((place - from).dot(to - from) / max((to - from).length_squared(), 1e-6))
  (place - from.mix(to, along)).length()
}

// A rectangle that's turned about its center.
pub data Plot { center: Vec2, half_size: Vec2, angle: F32 = 0 }

// A place as it's measured from the plot's center, along the plot's own sides.
pub fn Plot.local(self, place: Vec2) -> Vec2 { (place - @center).rotate(direction(-@angle)) }

pub fn Plot.distance_to(self, place: Vec2) -> F32 { to_box(@local(place), @half_size, 0) }

pub fn between(edit rng: Rng, low: F32, high: F32) -> F32 { mix(low, high, F32(rng.float())) }

// An offset of up to `reach` each way.
pub fn scatter(edit rng: Rng, reach: Vec2) -> Vec2 {
  (x, y) = rng.float32_pair()
  (Vec2 { x, y } * 2 - 1) * reach
}
