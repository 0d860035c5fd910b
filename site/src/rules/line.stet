// The queue, and where each person in it is standing.
import shading { Vec2 }
import ./crowd { Customer }
import ./grid { Point }
import ./ground { Ground }
import ./rope
import ./stall { Stall }

// The person at `places[k]` has the order `stall.queue[k]`.
pub type Line { pub readonly stall: Stall, pub readonly places: List<Point> }
  claim @places.size == @stall.queue.size

// Someone who has just left the line.
pub data Departure { customer: Customer, from: Point, tick: Int, is_fed: Bool }

pub fn Line.new() -> Line { Line { stall: Stall(), places: [] } }

pub fn Line.join(edit self, customer: Customer, place: Point, leaves_at: Int) {
  claim @places == old @places + [place]

  @stall.join(customer, leaves_at)
  @places.push(place)
}

pub fn Line.serve(edit self, now: Int) -> Departure? {
  // Serving shortens the wall, from its head.
  claim if result is some(served) { old @places == [served.from] + @places }

  order = try @stall.serve()
  Departure { customer: order.customer, from: @places.remove(0), tick: now, is_fed: true }
}

// Everyone behind the one who leaves steps up a place, so it's the last place that's given up.
pub fn Line.send_one_home(edit self, now: Int) -> Departure? {
  (place, order) = try @stall.send_one_home(now)
  from = @places[place]
  @places.truncate(@places.size - 1)
  Departure { customer: order.customer, from, tick: now, is_fed: false }
}

pub fn Line.shuffle(edit self, ground: Ground, counter: Point, dragged_to: Vec2?) {
  rope.shuffle(edit @places, ground, counter, dragged_to)
}
