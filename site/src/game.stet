// A night that's being played, whoever is playing it, and the camera that watches.
import shading { Vec2, vec2 }
import ./gesture { Gesture }
import ./picture/camera { Camera }
import ./picture/guide { lantern_place }
import ./picture/stage { Stage }
import ./rules/apprentice { Apprentice }
import ./rules/grid { Point }
import ./rules/night { Night }
import ./town/city { City }

// The pointer's places run from (0, 0) to (1, 1) across the window. `fan`, `lead` and `bend` are
// for keys, and have a heading.
pub type Input =
  | press(Vec2)
  | move(Vec2)
  | lift
  | cancel
  | turn_skewers
  | fan(Vec2)
  | lead(Vec2)
  | bend(Vec2)
  | rush(order_index: Int)
  | toggle_serving
  | toggle_apprentice
  | toggle_whole_town
  | zoom(F32)

// A key moves the line's mark up to this many cells.
const lead_distance = 10

// A key tugs the tail up to this many cells, and keeps hold of it until the key has had time to
// repeat.
const bend_distance = 5
const bend_ticks = 30

// `had_help` is whether the apprentice has made any move tonight.
pub type Game {
  pub readonly city: City,
  pub readonly night: Night,
  pub readonly camera: Camera,
  pub stage: Stage,
  pub readonly is_watching: Bool,
  pub readonly had_help: Bool = false,
  pub readonly shows_whole_town: Bool = false,
  pub readonly apprentice: Apprentice,
  gesture: Gesture = :idle,
  zoom: F32 = 1,
  bend_ends_at: Int? = none,
}

// While the player is watching, the apprentice plays.
pub fn Game.new(seed: u32, aspect: F32, is_watching: Bool) -> Game {
  city = City(seed)
  start = camera.following(city.start.place(), city.start.place(), 1, aspect)
  stage = Stage.whole(vec2(aspect, 1) * 600)
  Game { night: Night(city), camera: start, stage, is_watching, apprentice: Apprentice(city), city }
}

pub fn Game.resize(edit self, aspect: F32) { @camera.aspect = aspect }

pub fn Game.apply(edit self, input: Input) {
  // The player takes over from the apprentice by making any move. A press isn't one yet, since it
  // may be the start of a pinch.
  if input is :turn_skewers | :fan(_) | :lead(_) | :bend(_) { @take_over() }

  match input {
    :press(hand) => @gesture.press(hand, @camera, @night)
    :move(hand) => if @gesture.move(hand, @camera, edit @night) { @take_over() }
    :lift => if @gesture.lift(@camera, edit @night) { @take_over() }
    :cancel => @gesture.cancel(edit @night)
    :turn_skewers => @night.turn_skewers()
    :fan(heading) => @night.fan(heading, 0.8)
    :lead(heading) => @lead(heading)
    :bend(heading) => @bend(heading)
    :rush(order_index) => @rush(order_index)
    :toggle_serving => @serve_or_hold(not @night.is_serving)
    :toggle_apprentice => if @is_watching {
      @take_over()
    } else {
      @is_watching = true
      @night.serve_or_hold(true)
    }
    :toggle_whole_town => @shows_whole_town = not @shows_whole_town
    :zoom(factor) => @zoom = (@zoom * factor).clamp(0.4, 3)
  }
}

// He may be in the middle of a funnel, so he lets go of the line and lifts his hold.
fn Game.take_over(edit self) {
  if not @is_watching { return }
  @is_watching = false
  @night.serve_or_hold(true)
  @night.let_go()
  @apprentice.step_back()
}

fn Game.serve_or_hold(edit self, is_serving: Bool) {
  @take_over()
  @night.serve_or_hold(is_serving)
}

// It's only a move if the order can be rushed.
fn Game.rush(edit self, order_index: Int) {
  if not @night.can_rush(order_index) { return }
  @take_over()
  @night.start_rush(order_index)
}

fn Game.lead(edit self, heading: Vec2) {
  from = @night.lantern.mark else @night.tail().place()
  @night.pull_tail(@furthest_open(from, heading, lead_distance))
  @night.let_go()
}

fn Game.bend(edit self, heading: Vec2) {
  @night.pull_tail(@furthest_open(@night.tail().place(), heading, bend_distance))
  @bend_ends_at = @night.now + bend_ticks
}

// A key never points at a roof, since the lantern would slide from there toward the tail.
fn Game.furthest_open(self, from: Vec2, heading: Vec2, most_cells: Int) -> Vec2 {
  for cells in reverse 1..=most_cells {
    place = from + heading * F32(cells)
    if @city.ground.is_open(Point.near(place)) { return place }
  }

  from
}

pub fn Game.step(edit self) {
  // He waits while a hand is down, so as not to use up the row or the gust that it's going for.
  if @is_watching and @gesture is :idle and @apprentice.play(edit @night) { @had_help = true }
  if @bend_ends_at == @night.now { @night.let_go() }
  @gesture.hold(@camera, edit @night)
  was_rushing = @night.is_rushing()
  @night.step()

  @camera.glide(@wanted_camera(), @camera_speed())

  // A rushing cart can outrun a camera that's zoomed in, or has slowed for a drag.
  cart = @night.cart.shown_at
  if was_rushing {
    @camera = @camera.staging(cart, cart, @stage.inset(@rush_margin()))
  }

  // Someone who bends by the keys has no pointer to show them where the tail has got to.
  if @is_bending_by_key() and @zoom <= 1 {
    @camera = @camera.staging(cart, lantern_place(@night), @stage.inset(0.05))
  }
}

fn Game.is_bending_by_key(self) -> Bool {
  @bend_ends_at is some(end) and @night.now <= end and @gesture is not :dragging(_)
}

fn Game.wanted_camera(self) -> Camera {
  if @is_zoomed_out() { return camera.whole_town(@camera.aspect, @stage) }
  (cart, tail) = (@night.cart.shown_at, @night.tail().place())

  // A funnel is no lesson unless the crowd at the end of it can be seen.
  crowd = @city.plan.venues.find_where(venue => venue.occasion == @apprentice.funneling_to())
  focus = if crowd is some(k) { cart.mix(@city.plan.venues[k].center, 0.5) } else { tail }
  camera.following(cart, focus, @zoom, @camera.aspect).staging(cart, @far_end(), @stage.inset(0.16))
}

pub fn Game.is_zoomed_out(self) -> Bool { @shows_whole_town or @night.outcome() is not none }

// The whole town only just fits on the stage, so a wide margin would push it off.
fn Game.rush_margin(self) -> F32 {
  if @is_zoomed_out() { 0.05 } else { 0.16 }
}

// Someone who zooms in may lose sight of the tail.
fn Game.far_end(self) -> Vec2 {
  if @zoom > 1 { @night.cart.shown_at } else { @night.tail().place() }
}

// The camera slows during the player's drag, so that the street doesn't slide away under the hand.
// It hurries when an end of the line is about to go behind a panel.
fn Game.camera_speed(self) -> F32 {
  if @night.lantern.is_held and not @is_watching and not @is_bending_by_key() { return 0.004 }
  ends = [@night.cart.shown_at, @far_end()]
  has_room = ends.all(end => @stage.inset(0.11).has(@camera.uv_of(end)))
  if has_room or @is_zoomed_out() { 0.03 } else { 0.12 }
}
