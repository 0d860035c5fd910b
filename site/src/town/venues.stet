// The squares where the big crowds gather, and what stands in each.
import math { tau }
import random { Rng }
import shading { Vec2, direction, vec2 }
import ../rules/grid { Point }
import ./shapes { Plot, between, scatter }

pub table Occasion | title: Str {
  bus_park         | "Bus park"
  wedding          | "Wedding"
  football         | "Football"
  market           | "Night market"
  vigil            | "Vigil"
  concert          | "Concert"
  film             | "Film show"
  dambe            | "Dambe ring"
}

// Smoke and people go round what's solid, and under what's overhead. Spectators keep off a pitch.
pub type Footing = solid | overhead | flat

pub table PropKind | footing: Footing {
  bus              | :solid
  stage            | :solid
  screen           | :solid
  ring             | :solid
  canopy           | :overhead
  umbrella         | :overhead
  pitch            | :flat
}

pub data Prop { kind: PropKind, plot: Plot }
pub data Venue { occasion: Occasion, center: Vec2, props: List<Prop> }

pub const half_size: Vec2 = vec2(31, 26)

pub fn Venue.new(occasion: Occasion, center: Vec2, edit rng: Rng) -> Venue {
  var venue = Venue { occasion, center, props: [] }
  match occasion {
    :bus_park => venue.park_buses(edit rng)
    :wedding => venue.raise_canopies()
    :football => venue.add(:pitch, Vec2.zero(), vec2(17, 10.5))
    :market => venue.open_umbrellas(edit rng)
    :vigil => venue.add(:canopy, Vec2.zero(), vec2(4.5, 4.5), tau / 8)
    :concert => venue.add(:stage, vec2(0, -10), vec2(10, 4))
    :film => venue.add(:screen, vec2(0, -11), vec2(10, 4.5))
    :dambe => venue.add(:ring, Vec2.zero(), vec2(6, 6))
  }

  venue
}

pub fn Venue.distance_to(self, place: Vec2) -> F32 { shapes.to_box(place - @center, half_size, 12) }

// No venue has anything solid here.
pub fn Venue.middle(self) -> Point { Point.near(@center + vec2(8, 0)) }

// Whether one of the crowd would stand here.
pub fn Venue.has_room_at(self, place: Vec2) -> Bool {
  @distance_to(place) < -0.8
    and @props.all(prop => prop.kind.footing == :overhead or prop.plot.distance_to(place) > 0.6)
}

fn Venue.add(edit self, kind: PropKind, offset: Vec2, size: Vec2, angle: F32 = 0) {
  @props.push(Prop { kind, plot: Plot { center: @center + offset, half_size: size, angle } })
}

fn Venue.park_buses(edit self, edit rng: Rng) {
  for bay in 0..12 {
    offset = vec2(F32(bay / 2) * 8 - 20, F32(bay % 2) * 18 - 9) + scatter(edit rng, vec2(0.3, 1.5))
    @add(:bus, offset, vec2(3.6, 1.5), between(edit rng, 1.1, 1.3))
  }
}

fn Venue.raise_canopies(edit self) {
  for k in 0..8 {
    angle = (F32(k) + 0.5) * tau / 8
    @add(:canopy, direction(angle) * vec2(22, 18), vec2(3, 4), angle)
  }
}

fn Venue.open_umbrellas(edit self, edit rng: Rng) {
  for k in 0..24 {
    offset = vec2(F32(k % 6) * 9 - 22.5, F32(k / 6) * 11 - 16.5) + scatter(edit rng, vec2(2, 2))
    @add(:umbrella, offset, vec2(2.2, 2.2), between(edit rng, 0, 1))
  }
}
