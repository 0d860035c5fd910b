// Tells a tap, a swipe and a drag of the line's tail apart.
import shading { Vec2, vec2 }
import ./picture/camera { Camera }
import ./picture/guide { lantern_place }
import ./rules/night { Night }

// These are shares of the window's shorter side. The lantern's ring fits inside `ring_radius`.
const ring_radius: F32 = 0.04
const grab_radius: F32 = 0.07
const shortest_swipe: F32 = 0.03
const full_swipe: F32 = 0.25

// `from` and `hand` are points of the window, from (0, 0) to (1, 1). A grab only becomes a drag
// once it moves, since the tail is often beside the grill, where a tap should turn the skewers.
pub type Gesture =
  | idle
  | grabbing(from: Vec2)
  | swiping(from: Vec2, hand: Vec2)
  | dragging(hand: Vec2)

// Either the lantern or the mark that it's heading for can be picked up. A press that misses the
// ring and is nearer to the cart doesn't count, so that the smoke can be swiped off the grill.
pub fn Gesture.press(edit self, hand: Vec2, camera: Camera, night: Night) {
  to_cart = span(hand, camera.uv_of(night.cart.shown_at), camera).length()
  reach = to_cart.clamp(ring_radius, grab_radius)
  handles = [lantern_place(night), night.lantern.mark else lantern_place(night)]
  is_grab = handles.any(handle => span(hand, camera.uv_of(handle), camera).length() < reach)
  self = if is_grab { :grabbing(hand) } else { :swiping(hand, hand) }
}

// Returns whether it has made a move. A full swipe fans at once, without waiting for a lift.
pub fn Gesture.move(edit self, hand: Vec2, camera: Camera, edit night: Night) -> Bool {
  self = match self {
    :idle => :idle
    :swiping(from, _) => :swiping(from, hand)
    :grabbing(from) if span(from, hand, camera).length() < shortest_swipe / 2 => :grabbing(from)
    :grabbing(_) | :dragging(_) => :dragging(hand)
  }

  // The hand may lift before the next tick.
  @hold(camera, edit night)
  if self is :swiping(from, _) and span(from, hand, camera).length() >= full_swipe {
    return @lift(camera, edit night)
  }

  self is :dragging(_)
}

// Returns whether it has made a move.
pub fn Gesture.lift(edit self, camera: Camera, edit night: Night) -> Bool {
  if self is :idle { return false }
  if self is :grabbing(_) { night.turn_skewers() }
  if self is :swiping(from, hand) {
    swipe = span(from, hand, camera)
    if swipe.length() < shortest_swipe {
      night.turn_skewers()
    } else {
      night.fan(swipe.normalize_or_zero(), min(swipe.length() / full_swipe, 1))
    }
  }

  @cancel(edit night)
  true
}

pub fn Gesture.cancel(edit self, edit night: Night) {
  night.let_go()
  self = :idle
}

// Call this at each tick, since the town moves under a hand that's still.
pub fn Gesture.hold(self, camera: Camera, edit night: Night) {
  if self is :dragging(hand) { night.pull_tail(camera.place_at(hand)) }
}

fn span(from: Vec2, to: Vec2, camera: Camera) -> Vec2 {
  (to - from) * vec2(camera.aspect, 1) / min(camera.aspect, 1)
}
