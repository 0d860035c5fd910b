// A night that's being played, whoever is playing it.
import shading { Vec2 }
import ./framing { Cues, Framing, Grip }
import ./gesture { Gesture }
import ./rules/apprentice { Apprentice }
import ./rules/grid { Point }
import ./rules/night { Night }
import ./town/city { City }

// The pointer's places run from (0, 0) to (1, 1) across the window. `fan`, `lead` and `bend` are
// for keys, and have a heading.
pub type Input =
  | press(Vec2)
  | move(Vec2)
  | lift
  | cancel
  | turn_skewers
  | fan(Vec2)
  | lead(Vec2)
  | bend(Vec2)
  | rush(order_index: Int)
  | toggle_serving
  | toggle_apprentice
  | toggle_whole_town
  | zoom(F32)

// A key moves the line's mark up to this many cells.
const lead_distance = 10

// A key tugs the tail up to this many cells, and keeps hold of it until the key has had time to
// repeat.
const bend_distance = 5
const bend_ticks = 30

// `had_help` is whether the apprentice has made any move tonight.
pub type Game {
  pub readonly city: City,
  pub readonly night: Night,
  pub framing: Framing,
  pub readonly is_watching: Bool,
  pub readonly had_help: Bool = false,
  pub readonly apprentice: Apprentice,
  gesture: Gesture = :idle,
  bend_ends_at: Int? = none,
}

// While the player is watching, the apprentice plays.
pub fn Game.new(seed: u32, aspect: F32, is_watching: Bool) -> Game {
  city = City(seed)
  framing = Framing(city.start.place(), aspect)
  Game { night: Night(city), framing, is_watching, apprentice: Apprentice(city), city }
}

pub fn Game.apply(edit self, input: Input) {
  // The player takes over from the apprentice by making any move. A press isn't one yet, since it
  // may be the start of a pinch.
  if input is :turn_skewers | :fan(_) | :lead(_) | :bend(_) { @take_over() }

  match input {
    :press(hand) => @gesture.press(hand, @framing.camera, @night)
    :move(hand) => if @gesture.move(hand, @framing.camera, edit @night) { @take_over() }
    :lift => if @gesture.lift(@framing.camera, edit @night) { @take_over() }
    :cancel => @gesture.cancel(edit @night)
    :turn_skewers => @night.turn_skewers()
    :fan(heading) => @night.fan(heading, 0.8)
    :lead(heading) => @lead(heading)
    :bend(heading) => @bend(heading)
    :rush(order_index) => @rush(order_index)
    :toggle_serving => @serve_or_hold(not @night.is_serving)
    :toggle_apprentice => if @is_watching {
      @take_over()
    } else {
      @is_watching = true
      @night.serve_or_hold(true)
    }
    :toggle_whole_town => @framing.toggle_whole_town()
    :zoom(factor) => @framing.zoom_by(factor)
  }
}

// He may be in the middle of a funnel, so he lets go of the line and lifts his hold.
fn Game.take_over(edit self) {
  if not @is_watching { return }
  @is_watching = false
  @night.serve_or_hold(true)
  @night.let_go()
  @apprentice.step_back()
}

fn Game.serve_or_hold(edit self, is_serving: Bool) {
  @take_over()
  @night.serve_or_hold(is_serving)
}

// It's only a move if the order can be rushed.
fn Game.rush(edit self, order_index: Int) {
  if not @night.can_rush(order_index) { return }
  @take_over()
  @night.start_rush(order_index)
}

fn Game.lead(edit self, heading: Vec2) {
  from = @night.lantern.mark else @night.tail().place()
  @night.pull_tail(@furthest_open(from, heading, lead_distance))
  @night.let_go()
}

fn Game.bend(edit self, heading: Vec2) {
  @night.pull_tail(@furthest_open(@night.tail().place(), heading, bend_distance))
  @bend_ends_at = @night.now + bend_ticks
}

// A key never points at a roof, since the lantern would slide from there toward the tail.
fn Game.furthest_open(self, from: Vec2, heading: Vec2, most_cells: Int) -> Vec2 {
  for cells in reverse 1..=most_cells {
    place = from + heading * F32(cells)
    if @city.ground.is_open(Point.near(place)) { return place }
  }

  from
}

pub fn Game.step(edit self) {
  // He waits while a hand is down, so as not to use up the row or the gust that it's going for.
  if @is_watching and @gesture is :idle and @apprentice.play(edit @night) { @had_help = true }
  if @bend_ends_at == @night.now { @night.let_go() }
  @gesture.hold(@framing.camera, edit @night)
  was_rushing = @night.is_rushing()
  @night.step()
  @framing.follow(@night, Cues { was_rushing, grip: @grip(), funneled_crowd: @funneled_crowd() })
}

// The apprentice's hold on the tail isn't the player's grip.
fn Game.grip(self) -> Grip {
  is_key_holding = @bend_ends_at is some(end) and @night.now <= end
  if is_key_holding and @gesture is not :dragging(_) { return :by_key }
  if @night.lantern.is_held and not @is_watching { :by_pointer } else { :no_grip }
}

fn Game.funneled_crowd(self) -> Vec2? {
  occasion = try @apprentice.funneling_to()
  @city.plan.venues.first_where(venue => venue.occasion == occasion)?.center
}

pub fn Game.shows_whole_town(self) -> Bool { @framing.shows_whole_town(@night) }
