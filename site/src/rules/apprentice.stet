// Musa, the apprentice, can run the grill by himself. He has only the player's moves, so each city
// that he sells out is one that a player can.
import shading { Vec2 }
import ../town/city { City }
import ../town/plan { beach_x }
import ../town/venues { Venue }
import ./grid { Point }
import ./night { Night }
import ./routes { Routes, heading_along }

const ticks_between_thoughts = 40
const ticks_between_clouds = 4 * ticks_between_thoughts

// He makes smoke while fewer people than this are in line or on their way to it.
const enough_customers = 600

// How many steps of a route he counts on the line to cover for each stick that's left.
const steps_per_stick: F32 = 0.33

// He leads the line to the venue `visiting`, or to the beach once that's past the last of them.
pub type Apprentice {
  venues: List<Venue>,
  to_venues: List<Routes>,
  to_beach: Routes,
  visiting: Int = 0,
}

pub fn Apprentice.new(city: City) -> Apprentice {
  venues = city.plan.venues
  landing = Vec2 { x: beach_x + 8, y: venues[venues.size - 1].center.y }
  Apprentice {
    venues,
    to_venues: venues.map(venue => Routes.complete(city.ground, middle_of(venue).cell())),
    to_beach: Routes.complete(city.ground, Point.near(landing).cell()),
  }
}

// No venue has anything solid here.
fn middle_of(venue: Venue) -> Point { Point.near(venue.center + Vec2 { x: 8, y: 0 }) }

// Call this before each of the night's steps.
pub fn Apprentice.play(edit self, edit night: Night) {
  if night.now % ticks_between_thoughts != 0 or night.outcome() is not none { return }
  @lead_line(edit night)
  if wants_smoke(night) {
    night.turn_skewers()
  } else if night.grill.turned_at.any(tick => night.now - tick <= ticks_between_clouds) {
    night.fan(@aim(night), 0.8)
  }
}

// He makes smoke as fast as he can while the line is short, and then eases off.
fn wants_smoke(night: Night) -> Bool {
  customers = night.line.places.size + night.followers.size
  pause = ticks_between_clouds * (1 + customers / 150)
  night.now % pause == 0 and customers < min(enough_customers, night.line.stall.meat)
}

fn Apprentice.lead_line(edit self, edit night: Night) {
  while @visiting < @venues.size and not @is_worth_visiting(@visiting, night) { @visiting += 1 }

  // Once he has reached the beach, he sells what's left to the crowd that's nearest to it.
  goal = if night.has_crossed { @venues.size - 1 } else { @visiting }
  path = if goal < @venues.size {
    @to_venues[goal].path(night.tail().cell(), 40)
  } else {
    @to_beach.path(night.tail().cell(), 40)
  }

  night.pull_tail(path[path.size - 1])
  night.let_go()
}

// A venue is worth it if it's still ahead, and there's meat enough to go on from it to the beach.
fn Apprentice.is_worth_visiting(self, k: Int, night: Night) -> Bool {
  (tail, venue) = (night.tail(), @venues[k])
  there = @to_venues[k].distance(tail.cell()) else return false
  onward = @to_beach.distance(middle_of(venue).cell()) else return false
  direct = @to_beach.distance(tail.cell()) else return false
  spare = F32(night.line.stall.meat - night.line.places.size) * steps_per_stick - F32(direct)
  venue.distance_to(tail.place()) > 0
    and venue.center.x > tail.place().x - 40
    and F32(there + onward - direct) < min(spare, 200)
}

// He fans toward a crowd if there's one in range, and otherwise up the road ahead. A short line may
// mean that the smoke isn't getting to the crowd, so he then sends every other cloud up the road.
fn Apprentice.aim(self, night: Night) -> Vec2 {
  grill = night.cart.grill()
  tries_the_road = night.line.places.size < 100 and night.now / ticks_between_clouds % 2 == 1
  crowd = @to_venues.find_last_where(routes => routes.distance(grill.cell()) is some(0..=95))
  path = if crowd is some(k) and not tries_the_road {
    @to_venues[k].path(grill.cell(), 40)
  } else {
    @to_beach.path(grill.cell(), 40)
  }

  heading_along(night.walls.ground, grill.place(), path)
}
