// A junction where a side street turns off toward a square.
import shading { Vec2 }
import ../town/plan { Plan, Street }
import ../town/venues { Venue }
import ./cart { Cart }
import ./grid { Point }
import ./ground { Ground }

// `ahead` is the way along the street that comes up to it, and `aside` is the way to the square.
// `far_side` is the corner of the building beyond the side street's mouth.
pub data Corner { junction: Vec2, ahead: Vec2, aside: Vec2, far_side: Vec2, square: Vec2 }

// The last corner on this path to a venue, if the path turns there and could have gone straight on.
pub fn last_corner(path: [Vec2], venue: Venue, plan: Plan, ground: Ground) -> Corner? {
  // Each street has a kink in its middle, so the side street is two stretches long.
  inner = try stretch_from(venue.center, none, path, plan)
  outer = try stretch_from(inner.to, inner.from, path, plan)
  approach = try stretch_from(outer.to, outer.from, path, plan)
  junction = outer.to
  ahead = (junction - approach.to).normalize_or_zero()
  aside = (outer.from - junction).normalize_or_zero()
  if ahead.dot(aside).abs() > 0.5 or ground.sight(junction, ahead, 20) < 20 { return none }

  far_side = junction + ahead * (outer.half_width + 2) + aside * (approach.half_width + 1)
  Corner { junction, ahead, aside, far_side, square: venue.center }
}

// The stretch of street that leaves this place along the path, other than the one to `behind`.
fn stretch_from(place: Vec2, behind: Vec2?, path: [Vec2], plan: Plan) -> Street? {
  reversed = plan.streets.map(street => Street { ..street, from: street.to, to: street.from })
  (plan.streets + reversed).first_where(
    street => street.from == place
      and street.to != behind
      and path.any(step => (step - street.to).length() < street.half_width + 4)
  )
}

// This is where the cart stops, short of the side street.
pub fn Corner.stand(self) -> Vec2 { @junction - @ahead * 14 - @aside * 2 }

pub fn Corner.distance_to_stand(self, point: Point) -> F32 { (point.place() - @stand()).length() }

// The grill has to be round the corner from the crowd. The line starts at the counter, and the
// smoke has to rise on the inside of its curve.
pub fn Corner.suits(self, cart: Cart) -> Bool {
  grill = cart.grill().place()
  (@junction - grill).dot(@ahead) > 10 and (grill - cart.counter().place()).dot(@aside) > 0.5
}

pub fn Corner.straight_on(self) -> Vec2 { @junction + @ahead * 30 - @aside * 3 }
