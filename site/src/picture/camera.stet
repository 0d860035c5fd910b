// The camera glides to keep both ends of the line in view.
import shading { Camera2d, Vec2, mix, saturate, vec2 }
import ../rules/grid { columns, rows }
import ./stage { Stage }

// This much is left round the two ends, in cells.
const margin: Vec2 = vec2(62, 56)

// `height` is in cells, and `aspect` is the window's width over its height.
pub data Camera { center: Vec2, height: F32, aspect: F32 }

fn fitting(center: Vec2, size: Vec2, aspect: F32) -> Camera {
  Camera { center, height: max(size.y, size.x / aspect), aspect }
}

pub fn whole_town(aspect: F32, stage: Stage) -> Camera {
  town = vec2(columns, rows)
  fitting(town / 2, town * 1.04, aspect).staging(Vec2.zero(), town, stage)
}

// Someone who zooms in too far to see both ends is shown the grill.
pub fn following(grill: Vec2, tail: Vec2, zoom: F32, aspect: F32) -> Camera {
  center = grill.mix(tail, 0.5 * saturate(1 / zoom))
  fitting(center, ((tail - grill).abs() * 1.15 + margin) / zoom, aspect)
}

// Pulls back and slides over, just enough to have both of these places on the stage.
pub fn Camera.staging(self, a: Vec2, b: Vec2, stage: Stage) -> Camera {
  (low, high, shape) = (a.min(b), a.max(b), vec2(@aspect, 1))
  height = max(@height, ((high - low) / ((stage.to - stage.from) * shape)).max_abs_component())
  size = shape * height
  center = @center.max(high - (stage.to - 0.5) * size).min(low - (stage.from - 0.5) * size)
  Camera { ..self, center, height }
}

pub fn Camera.glide(edit self, goal: Camera, share: F32) {
  @center = @center.mix(goal.center, share)
  @height = mix(@height, goal.height, share)
}

pub fn Camera.view(self) -> Camera2d {
  size = vec2(@height * @aspect, @height)
  Camera2d { top_left: @center - size / 2, size }
}

// The place under a point of the window, which runs from (0, 0) to (1, 1).
pub fn Camera.place_at(self, uv: Vec2) -> Vec2 { @view().top_left + uv * @view().size }

pub fn Camera.uv_of(self, place: Vec2) -> Vec2 { (place - @view().top_left) / @view().size }
