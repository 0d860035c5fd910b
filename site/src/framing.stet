// Where the camera goes, and what it keeps in sight. picture/camera.stet has the geometry.
import shading { Vec2, vec2 }
import ./picture/camera { Camera }
import ./picture/guide { lantern_place }
import ./picture/stage { Stage }
import ./rules/night { Night }

// These are shares of the stage, on each side. The camera aims to leave the usual margin round both
// ends of the line, and hurries once an end is in the hurrying margin. When it has to catch up at
// once, it may leave only the least.
const usual_margin: F32 = 0.16
const hurrying_margin: F32 = 0.11
const least_margin: F32 = 0.05

// These are shares of the way to its goal that the camera glides in a tick.
const dragging_speed: F32 = 0.004
const usual_speed: F32 = 0.03
const hurrying_speed: F32 = 0.12

const least_zoom: F32 = 0.4
const most_zoom: F32 = 3

// How the player has hold of the line's tail.
pub type Grip = no_grip | by_pointer | by_key

// What the camera has to know of a tick, and can't tell from the night that it left.
// `funneled_crowd` is the middle of the crowd that the apprentice is funneling smoke to.
pub data Cues { was_rushing: Bool, grip: Grip, funneled_crowd: Vec2? }

pub type Framing {
  pub readonly camera: Camera,
  pub stage: Stage,
  zoom: F32 = 1,
  is_whole_town_asked_for: Bool = false,
}

// It starts on the cart, and takes the window to have no panels until it's given a stage.
pub fn Framing.new(cart: Vec2, aspect: F32) -> Framing {
  Framing {
    camera: camera.following(cart, cart, 1, aspect),
    stage: Stage.whole(vec2(aspect, 1) * 600),
  }
}

pub fn Framing.resize(edit self, aspect: F32) { @camera.aspect = aspect }

pub fn Framing.zoom_by(edit self, factor: F32) {
  @zoom = (@zoom * factor).clamp(least_zoom, most_zoom)
}

pub fn Framing.toggle_whole_town(edit self) {
  @is_whole_town_asked_for = not @is_whole_town_asked_for
}

// It's also shown once the night is over, so that all of the trail can be seen.
pub fn Framing.shows_whole_town(self, night: Night) -> Bool {
  @is_whole_town_asked_for or night.outcome() is not none
}

// Call this after each of the night's steps.
pub fn Framing.follow(edit self, night: Night, cues: Cues) {
  @camera.glide(@goal(night, cues.funneled_crowd), @speed(night, cues.grip))
  @catch_up(night, cues)
}

fn Framing.goal(self, night: Night, funneled_crowd: Vec2?) -> Camera {
  if @shows_whole_town(night) { return camera.whole_town(@camera.aspect, @stage) }
  (cart, far_end) = @ends_in_sight(night)

  // A funnel is no lesson unless the crowd at the end of it can be seen.
  focus = if funneled_crowd is some(crowd) { cart.mix(crowd, 0.5) } else { night.tail().place() }
  camera.following(cart, focus, @zoom, @camera.aspect)
    .staging(cart, far_end, @stage.inset(usual_margin))
}

// The camera slows for a drag, so that the street doesn't slide away under the hand. It hurries
// when an end of the line is about to go behind a panel.
fn Framing.speed(self, night: Night, grip: Grip) -> F32 {
  if grip == :by_pointer { return dragging_speed }
  (cart, far_end) = @ends_in_sight(night)
  has_room = [cart, far_end].all(end => @stage.inset(hurrying_margin).has(@camera.uv_of(end)))
  if has_room or @shows_whole_town(night) { usual_speed } else { hurrying_speed }
}

// A glide lags behind its goal. These two things can outrun it, and are brought on stage at once.
fn Framing.catch_up(edit self, night: Night, cues: Cues) {
  cart = night.cart.shown_at

  // A rushing cart is too fast for a camera that's zoomed in, or has slowed for a drag. The whole
  // town only just fits on the stage, so the usual margin would push it off.
  if cues.was_rushing {
    margin = if @shows_whole_town(night) { least_margin } else { usual_margin }
    @camera = @camera.staging(cart, cart, @stage.inset(margin))
  }

  // Someone who bends by the keys has no pointer to show them where the lantern has got to.
  if cues.grip == :by_key and not @is_zoomed_in() {
    @camera = @camera.staging(cart, lantern_place(night), @stage.inset(least_margin))
  }
}

// The cart and the tail, or the cart twice for someone who has zoomed in, and may lose the tail.
fn Framing.ends_in_sight(self, night: Night) -> (Vec2, Vec2) {
  cart = night.cart.shown_at
  (cart, if @is_zoomed_in() { cart } else { night.tail().place() })
}

fn Framing.is_zoomed_in(self) -> Bool { @zoom > 1 }
