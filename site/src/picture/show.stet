// What the crowds have come for: the performers, the party lights and the ball.
import math { tau }
import shading { Vec2, direction, gray, rgb, sin, vec2 }
import ../town/people { Stroll }
import ../town/venues { Venue }
import ./figure { Figure }
import ./lamps { Lamp, venue_color }
import ./shot { Shot, rainbow }

// They stand on solid props, where no smoke can reach them, and aren't among the thirty thousand.
pub fn performers(venue: Venue) -> List<Figure> {
  match venue.occasion {
    :concert =>
      List.filled_by(5, k => performer(k, venue.center + vec2(F32(k) * 2 - 4, -10), vec2(0, 1)))
    :dambe => [
      performer(0, venue.center - vec2(3, 0), vec2(2.5, 0)),
      performer(4, venue.center + vec2(3, 0), vec2(-2.5, 0)),
    ]
    else => []
  }
}

fn performer(number: Size, place: Vec2, span: Vec2) -> Figure {
  Figure {
    ..Figure(number, none, place),
    stroll: Stroll { span, laps_per_second: 0.4 },
    bounce: 0.2,
    glow: 1,
  }
}

// Colored spotlights sweep over the dancers.
pub fn spotlights(venue: Venue, shot: Shot) -> List<Lamp> {
  if venue.occasion is not :concert | :wedding { return [] }
  List.filled_by(4, k => Lamp {
    place: venue.center + vec2(
      sin(shot.seconds * 0.5 + F32(k) * 1.6) * 20,
      sin(shot.seconds * 0.7 + F32(k) * 4) * 15,
    ),
    color: rainbow(F32(k) / 4 + shot.seconds * 0.05),
    reach: 12,
  })
}

// Strings of bulbs go round each square. The vigil has candles too, and the football a bright ball.
pub fn bulbs(venue: Venue, shot: Shot) -> List<Lamp> {
  var lit = List.filled_by(72, k => {
    outward = direction(F32(k) * tau / 72)
    squareness = (outward.x.powi(4) + outward.y.powi(4)).pow(-0.25)
    twinkle = 0.5 + sin(shot.seconds * 2 - F32(k) * 0.8) * 0.3
    color = venue_color(venue.occasion).mix(rainbow(F32(k) / 3), 0.45) * twinkle
    Lamp { place: venue.center + outward * venues.half_size * squareness, color, reach: 0 }
  })

  if venue.occasion == :vigil { lit.append(candles(venue, shot)) }
  if venue.occasion == :football {
    place = venue.center + vec2(sin(shot.seconds * 0.5) * 14, sin(shot.seconds * 0.83) * 7)
    lit.push(Lamp { place, color: gray(0.6), reach: 0 })
  }

  lit
}

fn candles(venue: Venue, shot: Shot) -> List<Lamp> {
  List.filled_by(160, k => Lamp {
    place: venue.center + direction(F32(k) * 2.4) * vec2(2.1, 1.75) * F32(k + 12).sqrt(),
    color: rgb(0.6, 0.27, 0.05) * (1 + sin(shot.seconds * 5 + F32(k)) * 0.25),
    reach: 0,
  })
}
