// The line moves like a rope. Its head is tied to the counter, and its tail can be dragged.
import shading { Vec2, smoothstep }
import ./grid { Cell, Point, Step }
import ./ground { Ground }
import ./sidestep { step_aside }

// People stand this many cells apart, which is tight enough to stop smoke.
pub const spacing: F32 = 0.48

// A drag moves the tail this many cells in a tick, and is felt by this many people.
const drag_speed: F32 = 0.45
const people_who_sway = 110

// A drag doesn't draw the line tight within this many cells of the grill, since that would pull
// those who have stepped aside back across its corners.
const elbow_room: F32 = 3

// Those whom a drag moves by fewer cells than this in a tick are free to step aside.
const faintest_pull: F32 = 0.02

// Everyone steps toward where they want to be, as far as they can while keeping up with the person
// in front.
pub fn shuffle(
  edit places: [Point],
  ground: Ground,
  counter: Point,
  grill: Cell,
  dragged_to: Vec2?,
) {
  // Nobody walks into a building, or moves so far in a tick that the line could jump over smoke.
  claim every k, place in places {
    place == (old places)[k] or (ground.is_open(place) and place.touches((old places)[k]))
  }

  // No drag can tear a hole in a tight line.
  claim every k in 1..places.size {
    if ground.is_open((old places)[k - 1]) and (old places)[k].touches((old places)[k - 1]) {
      places[k].touches(places[k - 1])
    }
  }

  // Nor can it pull the line's head away from the counter.
  claim if ground.is_open(counter) and places.size > 0 and (old places)[0].touches(counter) {
    places[0].touches(counter)
  }

  before = places.map(place => place)
  var wanted = places.map(place => place.place())
  if dragged_to is some(hand) { drag(edit wanted, ground, grill, hand) }
  if dragged_to is none or not is_dragged_across(before, wanted, grill) {
    for k, aside in step_aside(before, ground, counter, grill) {
      wanted[k] += aside.place() - before[k].place()
    }
  }

  for k in 0..places.size {
    (in_front, vacated) = if k == 0 { (counter, counter) } else { (places[k - 1], before[k - 1]) }

    // Only a drag draws the line tight. Otherwise a step aside would pull in all that's behind it.
    to = if dragged_to is none {
      in_touch(wanted[k], in_front.place())
    } else {
      tethered(wanted[k], in_front.place(), grill)
    }

    places[k] = keep_up(ground, before[k], to, in_front, vacated)
  }
}

// Someone who snags on a corner steps into the place that the person in front has just left.
pub fn keep_up(
  ground: Ground,
  from: Point,
  wanted: Vec2,
  in_front: Point,
  vacated: Point,
) -> Point {
  reached = ground.walk(from, Step.along(wanted - from.place()))
  is_snagged = not reached.touches(in_front) and vacated.touches(from) and ground.is_open(vacated)
  if is_snagged { vacated } else { reached }
}

fn tethered(place: Vec2, neighbor: Vec2, grill: Cell) -> Vec2 {
  if (place - grid.center(grill)).length() < elbow_room { return in_touch(place, neighbor) }

  distance = (place - neighbor).length()
  if distance <= spacing { place } else { neighbor.mix(place, spacing / distance) }
}

// It's looser than a tether, since people can touch from corner to corner.
fn in_touch(place: Vec2, neighbor: Vec2) -> Vec2 {
  Point.near(place).beside(Point.near(neighbor)).place()
}

// Whether the hand is holding or moving anyone who's on the grill. If so, the hand has its way.
fn is_dragged_across(places: [Point], pulled_to: [Vec2], grill: Cell) -> Bool {
  for k, place in places {
    is_pulled = k == places.size - 1 or (pulled_to[k] - place.place()).length() > faintest_pull
    if is_pulled and place.covers(grill) { return true }
  }

  false
}

fn drag(edit places: [Vec2], ground: Ground, grill: Cell, hand: Vec2) {
  tail = places.last() else return
  pull = (hand - tail).normalize_or_zero() * min((hand - tail).length() * 0.2, drag_speed)
  sway(edit places, ground, pull)
  places[places.size - 1] = tail + pull
  for k in reverse 1..places.size { places[k - 1] = tethered(places[k - 1], places[k], grill) }
}

// A pull on the tail alone would only put a kink in the line. So the people near it lean sideways
// with it, and even themselves out, which bends it in a wide curve.
fn sway(edit places: [Vec2], ground: Ground, pull: Vec2) {
  before = places.map(place => place)
  swing = lean(before, places.size - 1, ground, pull)
  for k in max(places.size - people_who_sway, 1)..places.size - 1 {
    share = smoothstep(F32(min(places.size, people_who_sway)), 0, F32(places.size - k))
    evened = before[k].mix(before[k - 1].mix(before[k + 1], 0.5), pull.length() * share * 1.5)
    places[k] = evened + lean(before, k, ground, swing) * (share * share * 0.8)
  }
}

// The part of a pull that's across the line at this person, if they have room to move that way.
fn lean(places: [Vec2], k: Int, ground: Ground, pull: Vec2) -> Vec2 {
  along = places[min(k + 6, places.size - 1)] - places[max(k - 6, 0)]
  sideways = along.normalize_or_zero().perpendicular()
  part = sideways * pull.dot(sideways)
  beside = places[k] + part.normalize_or_zero() * 1.5
  has_room = grid.is_in_town(beside) and ground.is_open(Point.near(beside))
  if has_room { part } else { Vec2.zero() }
}
