// The queue, and where each person in it is standing.
import shading { Vec2 }
import ./crowd { Customer }
import ./grid { Cell, Point }
import ./ground { Ground }
import ./rope
import ./stall { Queuer, Stall }

// `stall.queue[k]` is standing at `places[k]`.
pub type Line { pub readonly stall: Stall, pub readonly places: List<Point> }
  claim @places.size == @stall.queue.size

// Someone who has just left the line.
pub data Departure { customer: Customer, from: Point, tick: Int, is_fed: Bool }

pub fn Line.new() -> Line { Line { stall: Stall(), places: [] } }

// Everyone is on open ground, and within half a cell each way of the person in front, or of the
// counter if they're first.
pub spec fn Line.is_tight(self, ground: Ground, counter: Point) -> Bool {
  ground.is_open(counter)
    and (every place in @places { ground.is_open(place) })
    and (@places.is_empty() or @places[0].touches(counter))
    and (every k in 1..@places.size { @places[k].touches(@places[k - 1]) })
}

pub fn Line.join(edit self, customer: Customer, place: Point, leaves_at: Int) {
  claim @places == old @places + [place]
  claim @stall.queue
    == old @stall.queue + [Queuer { ticket: old @stall.joined, customer, leaves_at }]

  @stall.join(customer, leaves_at)
  @places.push(place)
}

pub fn Line.serve(edit self, now: Int) -> Departure? {
  // Serving shortens the wall, from its head.
  claim if result is some(served) { old @places == [served.from] + @places }
  claim if result is some(served) {
    served.customer == (old @stall.queue)[0].customer and served.is_fed and served.tick == now
  }

  claim if result is none { identical(self, old self) }

  queuer = try @stall.serve()
  Departure { customer: queuer.customer, from: @places.remove(0), tick: now, is_fed: true }
}

// Everyone behind the one who leaves steps up a place, so it's the last place that's given up.
pub fn Line.send_one_home(edit self, now: Int) -> Departure? {
  claim if result is some(gone) {
    @places == (old @places)[..old @places.size - 1] and not gone.is_fed and gone.tick == now
  }

  // They leave from their own place, and only when their patience or the meat has run out.
  claim if result is some(gone) {
    any k, queuer in old @stall.queue {
      gone.customer == queuer.customer
        and gone.from == (old @places)[k]
        and not @stall.keeps(queuer, now)
        and @stall.queue == (old @stall.queue)[..k] + (old @stall.queue)[k + 1..]
    }
  }

  claim if result is none { identical(self, old self) }

  (place, queuer) = try @stall.send_one_home(now)
  from = @places[place]
  @places.truncate(@places.size - 1)
  Departure { customer: queuer.customer, from, tick: now, is_fed: false }
}

// Sends home everyone who has no more reason to wait.
pub fn Line.send_home(edit self, now: Int) -> List<Departure> {
  claim @is_what_remains_of(old self, now)
  claim every queuer in @stall.queue { @stall.keeps(queuer, now) }
  claim if @stall.meat > 0 {
    @stall.queue == (old @stall.queue).filter(queuer => now < queuer.leaves_at)
  }

  claim @stall.gone_home == old @stall.gone_home + result.size
  claim if @stall.meat > 0 {
    result.size == (old @stall.queue).count(queuer => queuer.leaves_at <= now)
  }

  var departures = List<Departure>()
  while @send_one_home(now) is some(gone) {
    invariant if @stall.meat > 0 {
      @stall.queue.filter(queuer => now < queuer.leaves_at)
        == (old @stall.queue).filter(queuer => now < queuer.leaves_at)
    }

    invariant if @stall.meat > 0 {
      departures.size + @stall.queue.count(queuer => queuer.leaves_at <= now)
        == (old @stall.queue).count(queuer => queuer.leaves_at <= now)
    }

    departures.push(gone)
  }

  departures
}

// Nobody has joined or been served, and nobody has left who had a reason to wait.
spec fn Line.is_what_remains_of(self, before: Line, now: Int) -> Bool {
  @places.size <= before.places.size
    and @places == before.places[..@places.size]
    and @stall.arrivals == before.stall.arrivals
    and @stall.meat == before.stall.meat
    and (every queuer in @stall.queue { before.stall.queue.has(queuer) })
    and (every queuer in before.stall.queue {
      if @stall.keeps(queuer, now) { @stall.queue.has(queuer) }
    })
}

pub fn Line.shuffle(edit self, ground: Ground, counter: Point, grill: Cell, dragged_to: Vec2?) {
  // No drag changes who's next, tears a hole, or moves anyone over half a cell each way.
  claim identical(@stall, old @stall)
  claim if (old self).is_tight(ground, counter) { @is_tight(ground, counter) }
  claim every k, place in @places { place.touches((old @places)[k]) }

  rope.shuffle(edit @places, ground, counter, grill, dragged_to)
}
