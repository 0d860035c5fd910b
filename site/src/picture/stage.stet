// The part of the window that no card or panel covers.
import shading { Vec2, vec2 }

// `from` and `to` are its corners, where the window runs from (0, 0) to (1, 1). `window` is the
// window's size in pixels.
pub data Stage { from: Vec2, to: Vec2, window: Vec2 }

pub fn Stage.whole(window: Vec2) -> Stage { Stage { from: vec2(0, 0), to: vec2(1, 1), window } }

// These are in pixels. A window that's too small to leave any room is treated as having no panels.
pub fn Stage.new(top_left: Vec2, size: Vec2, window: Vec2) -> Stage {
  if min(size.x, size.y) < 60 { return Stage.whole(window.max(vec2(1, 1))) }
  Stage { from: top_left / window, to: (top_left + size) / window, window }
}

// It's smaller by this share of its size on each side.
pub fn Stage.inset(self, share: F32) -> Stage {
  Stage { ..self, from: @from.mix(@to, share), to: @to.mix(@from, share) }
}

pub fn Stage.has(self, uv: Vec2) -> Bool { uv.max(@from).min(@to) == uv }
