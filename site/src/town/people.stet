// The people who are out for the evening. Most are at a venue, and the rest stroll the streets.
import math { tau }
import random { Rng }
import shading { Vec2, direction, fract, noise, vec2 }
import ../rules/grid { Point, columns, rows }
import ../rules/ground { Ground }
import ../rules/routes { Routes }
import ./plan { Plan }
import ./shapes { between, scatter }
import ./venues { Occasion, Venue }

pub const population = 30_000
const people_per_venue = 3_000
const footballers = 22

// A walk out by `span` and back again, over and over. The time alone says how far someone has got,
// so the rules needn't move thirty thousand people at each tick, and the GPU can draw them unaided.
pub data Stroll { span: Vec2 = Vec2.zero(), laps_per_second: F32 = 0, head_start: F32 = 0 }

// It's 0 at the start of a lap, and 0.5 at the far end.
pub fn Stroll.lap(self, seconds: F32) -> F32 { fract(@head_start + seconds * @laps_per_second) }

pub fn Stroll.offset(self, seconds: F32) -> Vec2 { @span * (1 - (@lap(seconds) * 2 - 1).abs()) }

pub data Person { spot: Point, stroll: Stroll = Stroll {}, occasion: Occasion? = none }

pub fn Person.at(self, tick: Int) -> Point {
  if @stroll.laps_per_second == 0 { return @spot }
  Point.near(@spot.place() + @stroll.offset(grid.seconds(tick)))
}

pub fn gather(plan: Plan, ground: Ground, routes: Routes, edit rng: Rng) -> List<Person> {
  claim result.size == population
  claim every person in result { routes.reaches(person.spot.cell()) }

  var people = List<Person>()
  while people.size < population {
    person = propose(people.size, plan, ground, edit rng) else continue
    if routes.reaches(person.spot.cell()) { people.push(person) }
  }

  people
}

// Tries one random spot for the person with this number.
fn propose(number: Int, plan: Plan, ground: Ground, edit rng: Rng) -> Person? {
  venue = plan.venues.get(number / people_per_venue) else return stroller(plan, ground, edit rng)
  if venue.occasion == :football and number % people_per_venue < footballers {
    return footballer(venue, edit rng)
  }

  // A crowd stands in clumps, and thins out toward its edge.
  place = venue.center + scatter(edit rng, venues.half_size)
  density = (0.25 + noise(place * 0.25)) * min(-venue.distance_to(place) / 6, 1)
  if not venue.has_room_at(place) or between(edit rng, 0, 1.25) > density { return none }
  Person { spot: Point.near(place), occasion: venue.occasion }
}

fn footballer(venue: Venue, edit rng: Rng) -> Person {
  from = scatter(edit rng, vec2(14, 8.5))
  to = scatter(edit rng, vec2(14, 8.5))
  stroll = stroll_at(4, to - from, edit rng)
  Person { spot: Point.near(venue.center + from), stroll, occasion: venue.occasion }
}

// The longest of a few random walks is likely to be along the street. One that heads out of town
// ends at the nearest point of the edge, so a stroller can't get stuck there as the line would.
// Plain `sight` would pick other walks near the edge. Smoke gets there from far away, so that could
// change who smells it in any night, and players' bests are for the cities as they are.
fn stroller(plan: Plan, ground: Ground, edit rng: Rng) -> Person? {
  middle = vec2(columns, rows) / 2
  place = middle + scatter(edit rng, middle)
  if not ground.is_open(Point.near(place)) { return none }
  if plan.venues.any(venue => venue.distance_to(place) < 0) { return none }

  var span = Vec2.zero()
  for _ in 0..6 {
    heading = direction(between(edit rng, 0, tau))
    length = ground.sight_past_the_edge(place, heading, 30) - 1
    if length > span.length() { span = Point.near(place + heading * length).place() - place }
  }

  speed = between(edit rng, 0.8, 1.8)
  Person { spot: Point.near(place), stroll: stroll_at(speed, span, edit rng) }
}

fn stroll_at(speed: F32, span: Vec2, edit rng: Rng) -> Stroll {
  laps_per_second = speed / max(span.length() * 2, 8)
  Stroll { span, laps_per_second, head_start: between(edit rng, 0, 1) }
}
