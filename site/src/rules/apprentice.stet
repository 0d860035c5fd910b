// Musa, the apprentice, can run the grill by himself. He has only the player's moves, so each city
// that he sells out is one that a player can.
import shading { Vec2 }
import ../town/city { City }
import ../town/plan { Plan }
import ../town/venues { Occasion, Venue }
import ./books { order_size }
import ./corner { last_corner }
import ./funnel { Funnel }
import ./grid { Cell, ticks_per_second }
import ./night { Night }
import ./routes { Routes, heading_along }

const ticks_between_thoughts = 40
const ticks_between_clouds = 4 * ticks_between_thoughts

// He makes smoke while fewer people than this are in line or on their way to it. While an order is
// still to come he wants fewer, since its crowd would have to wait behind them.
const enough_customers = 600
const enough_beside_an_order = 400
const enough_before_an_order = 200

// Smoke is worth fanning to a crowd whose middle is this many steps away.
const smoke_range = 95

// He goes this many steps out of his way for a crowd that hasn't ordered, and fewer if that would
// keep an order waiting.
const longest_detour: F32 = 200
const longest_detour_before_an_order: F32 = 40

// How many steps of a route he counts on the line to cover for each stick that's left.
const steps_per_stick: F32 = 0.36

// A funnel takes time and meat, so he only sets one up while he has this much of each to spare.
const funnel_ticks = 50 * ticks_per_second
const funnel_steps: F32 = 40

// He leads the line to the venue `visiting`, or to the beach once that's past the last of them.
// `surveyed` is the last venue whose way he has looked along for a corner, and `funnel` is for that
// one. He shows one funnel a night.
pub type Apprentice {
  venues: List<Venue>,
  to_venues: List<Routes>,
  to_beach: Routes,
  plan: Plan,
  visiting: Int = 0,
  surveyed: Int? = none,
  funnel: Funnel? = none,
  has_funneled: Bool = false,
}

pub fn Apprentice.new(city: City) -> Apprentice {
  venues = city.plan.venues
  Apprentice {
    venues,
    plan: city.plan,
    to_venues: venues.map(venue => Routes.complete(city.ground, venue.middle().cell())),
    to_beach: Routes.complete(city.ground, city.plan.landing().cell()),
  }
}

// The crowd that he's holding service for, while he bends the line and funnels smoke to it.
pub fn Apprentice.funneling_to(self) -> Occasion? {
  if @funnel is some(funnel) and funnel.is_on_show() { funnel.crowd } else { none }
}

// Whether he's holding service while he thinks about a bend.
pub fn Apprentice.is_sizing_up(self) -> Bool { @funnel?.is_in_rehearsal() == true }

// Call this before each of the night's steps. Returns whether he has made a move.
pub fn Apprentice.play(edit self, edit night: Night) -> ignorable Bool {
  claim result or identical(night, old night)

  // He never rushes, and he only ends a rush if he was already in the middle of a funnel.
  claim night.rush == old night.rush
    or (old night.is_rushing() and old @is_busy() and night.rush == :spent)

  if night.outcome() is not none { return false }
  is_thinking = night.now % ticks_between_thoughts == 0
  if is_thinking and not @is_busy() {
    @lead_line(edit night)
    @plan_funnel(edit night)
    if not @is_busy() { @tend_grill(edit night) }
  }

  if not @is_busy() { return is_thinking }
  if edit @funnel is some(funnel) { funnel.play(edit night) }
  if @funneling_to() is not none { @has_funneled = true }
  if is_thinking and @funnel?.is_tail_free(night) == true { @lead_line(edit night) }
  true
}

fn Apprentice.is_busy(self) -> Bool { @funnel?.is_under_way() == true }

// The player may go anywhere before he's asked to play again, so he forgets any funnel.
pub fn Apprentice.step_back(edit self) { (@funnel, @surveyed) = (none, none) }

fn Apprentice.plan_funnel(edit self, edit night: Night) {
  // A funnel would hold the line, and so end a rush that the player has left him.
  if @has_funneled or night.is_rushing() or not @can_afford_funnel(night) {
    @funnel = none
    return
  }

  if @surveyed != @visiting {
    path = @to_venues[@visiting].path(night.tail().cell())
    venue = @venues[@visiting]
    corner = last_corner(path, venue, @plan, night.walls.ground)
    (@surveyed, @funnel) = (@visiting, corner.map(found => Funnel(venue.occasion, found)))
  }

  if edit @funnel is some(funnel) { funnel.prepare(edit night) }
  if @funnel?.is_over() == true { @funnel = none }
}

fn Apprentice.can_afford_funnel(self, night: Night) -> Bool {
  errands = @errands(night)
  if errands.first() != @visiting { return false }
  steps = @steps_to_beach(night.tail().cell(), errands) else return false
  occasion = @venues[@visiting].occasion
  F32(steps) + funnel_steps < steps_left(night)
    and night.books.orders.any(
      order => order.occasion == occasion and night.now + funnel_ticks < order.due
    )
}

// How much further he counts on the tail to go.
fn steps_left(night: Night) -> F32 {
  F32(night.line.stall.meat - night.line.places.size) * steps_per_stick
}

fn Apprentice.tend_grill(self, edit night: Night) {
  if @wants_smoke(night) {
    night.turn_skewers()
  } else if night.grill.turned_at.any(tick => night.now - tick <= ticks_between_clouds) {
    night.fan(@aim(night), 0.8)
  }
}

// Whether this venue's order is open, and needs more people than are in line or on their way.
fn Apprentice.is_short_of(self, k: Int, night: Night) -> Bool {
  occasion = @venues[k].occasion
  order = night.books.orders.first_where(one => one.occasion == occasion) else return false
  night.state_of(order) == :open
    and order.count
        + night.waiting_from(occasion)
        + night.followers.count(follower => follower.customer.occasion == occasion)
      < order_size
}

// The venues that he still has to lure people from, from west to east.
fn Apprentice.errands(self, night: Night) -> List<Int> {
  List.filled_by(@venues.size, k => k).filter(k => @is_short_of(k, night))
}

fn Apprentice.errand_in_range(self, night: Night) -> Int? {
  @errands(night).first_where(k => is_in_range(@to_venues[k], night))
}

fn is_in_range(routes: Routes, night: Night) -> Bool {
  routes.distance(night.cart.grill().cell()) is some(steps) and steps <= smoke_range
}

// He makes smoke as fast as he can for an order or while the line is short, and then eases off.
fn Apprentice.wants_smoke(self, night: Night) -> Bool {
  customers = night.line.places.size + night.followers.size
  if night.now % ticks_between_clouds != 0 or customers >= night.line.stall.meat { return false }
  if @funnel?.has_room_for_more(night) == false { return false }
  if @errand_in_range(night) is not none { return customers < enough_beside_an_order }
  enough = if @errands(night).is_empty() { enough_customers } else { enough_before_an_order }
  night.now % (ticks_between_clouds * (1 + customers / 150)) == 0 and customers < enough
}

fn Apprentice.lead_line(edit self, edit night: Night) {
  while @visiting < @venues.size and not @is_worth_visiting(@visiting, night) { @visiting += 1 }

  // Once he has reached the beach, he sells what's left to the crowd that's nearest to it.
  goal = if night.has_crossed { @venues.size - 1 } else { @visiting }
  path = if goal < @venues.size {
    @to_venues[goal].path(night.tail().cell(), 40)
  } else {
    @to_beach.path(night.tail().cell(), 40)
  }

  night.pull_tail(path[path.size - 1])
  night.let_go()
}

// A venue is worth it if it's still ahead, and there's meat enough to go on from it to the beach.
// One that hasn't ordered has to leave enough for those that have.
fn Apprentice.is_worth_visiting(self, k: Int, night: Night) -> Bool {
  (tail, venue, errands) = (night.tail(), @venues[k], @errands(night))
  later = if errands.has(k) { List<Int>() } else { errands.filter(errand => errand > k) }
  direct = @steps_to_beach(tail.cell(), later) else return false
  detour = F32((@steps_to_beach(tail.cell(), [k] + later) else return false) - direct)
  spare = steps_left(night) - F32(direct)
  if detour >= spare { return false }

  // The line has to go well in among those who have ordered, or it would wall the smoke off.
  if errands.has(k) { return tail.distance_to(venue.middle()) > 12 }

  longest = if later.is_empty() { longest_detour } else { longest_detour_before_an_order }
  venue.distance_to(tail.place()) > 0 and venue.center.x > tail.place().x - 40 and detour < longest
}

fn Apprentice.steps_to_beach(self, from: Cell, by_way_of: [Int]) -> Int? {
  var steps = 0, at = from
  for k in by_way_of {
    steps += try @to_venues[k].distance(at)
    at = @to_venues[k].goal
  }

  steps + try @to_beach.distance(at)
}

// He fans toward a crowd if there's one in range, and otherwise up the road ahead. One that has
// ordered comes first. A short line may mean that the smoke isn't getting to the crowd, so he then
// sends every other cloud up the road.
fn Apprentice.aim(self, night: Night) -> Vec2 {
  grill = night.cart.grill()
  tries_the_road = night.line.places.size < 100 and night.now / ticks_between_clouds % 2 == 1
  nearby = @to_venues.find_last_where(routes => is_in_range(routes, night))
  path = if @errand_in_range(night) is some(k) {
    @to_venues[k].path(grill.cell(), 40)
  } else if nearby is some(k) and not tries_the_road {
    @to_venues[k].path(grill.cell(), 40)
  } else {
    @to_beach.path(grill.cell(), 40)
  }

  heading_along(night.walls.ground, grill.place(), path)
}
