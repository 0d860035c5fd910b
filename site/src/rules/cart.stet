// The grill is on a cart, which rolls up the line as it's served. So wherever the line is led, the
// cart follows, and a lamp is left at each place where someone was fed.
import shading { Vec2 }
import ./grid { Point }
import ./rope { spacing }

// The grill is this many stops behind the counter, so that the line doesn't smother its smoke.
const cart_length = 7

// A grill that lingers is never left more than this many cells from the counter.
const longest_lag: F32 = 12

pub data Stop { at: Point, has_lamp: Bool }

// The cart moves a stop at a time, and `shown_at` glides after it.
pub type Cart { pub readonly trail: List<Stop>, pub readonly shown_at: Vec2, grill_at: Point }
  where trail.size > cart_length

pub fn Cart.new(start: Point, heading: Vec2) -> Cart {
  claim result.grill() == start

  var trail: List<Stop> = [Stop { at: start, has_lamp: false }]
  for k in 1..=cart_length {
    place = start.place() + heading * (F32(k) * spacing)
    trail.push(Stop { at: Point.near(place), has_lamp: false })
  }

  Cart { trail, shown_at: start.place(), grill_at: start }
}

// With `lingers`, the grill stays where it is for now, and catches up at a later stop.
pub fn Cart.roll_to(edit self, stop: Stop, lingers: Bool = false) {
  // So the cart never jumps, and its trail is unbroken.
  proved require stop.at.touches(@counter())
  claim @counter() == stop.at

  @trail.push(stop)
  can_stay = not stop.at.covers(@grill_at.cell()) and stop.at.distance_to(@grill_at) <= longest_lag
  if not (lingers and can_stay) { @grill_at = place_for_grill(@trail, stop.at) }
}

// The head of the line is tied to the counter, so it couldn't step off a grill that was under that.
// Where the trail doubles back, the grill makes way. The first stops are spread too widely for the
// counter to cover them all.
fn place_for_grill(trail: [Stop], counter: Point) -> Point {
  behind = trail[..trail.size - cart_length].last_where(stop => not counter.covers(stop.at.cell()))
  found = behind else trail.first_where(stop => not counter.covers(stop.at.cell()))
  (found else panic("the whole trail is under the counter")).at
}

pub fn Cart.glide(edit self) { @shown_at = @shown_at.mix(@grill().place(), 0.12) }

pub fn Cart.counter(self) -> Point { @trail[@trail.size - 1].at }

pub fn Cart.grill(self) -> Point { @grill_at }
