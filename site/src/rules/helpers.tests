import ./ground { Ground }

// What the tests of the rules share. night.tests has the helpers that set a night up.
import shading { Vec2 }
import ../town/people { Person }
import ../town/venues { Occasion }
import ./crowd { Crowd, Customer }
import ./grid { Point, ticks_per_second }
import ./night { Night }
import ./smoke { Smoke }

// Even a test can only get customers by putting smoke under their noses.
pub fn customers_at(place: Vec2, count: Size, occasion: Occasion? = none) -> List<Customer> {
  var crowd = Crowd(List.filled(count, Person { spot: Point.near(place), occasion }))
  var smoke = Smoke(), customers = List<Customer>()
  smoke.release(Point.near(place))
  for tick in 0..60 { customers.append(crowd.sniff(smoke, tick)) }
  customers.sorted_by(customer => customer.number)
}

// A street that goes east along y = 100, and has a side street that goes north at x = 60.
pub fn junction() -> Ground {
  Ground(place => (place.y - 100).abs() < 6 or ((place.x - 60).abs() < 6 and place.y < 100))
}

// The places in line that are over half a meter, either way, from the one in front or the counter.
pub fn gaps(counter: Point, places: [Point]) -> List<Int> {
  var found = List<Int>(), in_front = counter
  for k, place in places {
    if (place.place() - in_front.place()).max_abs_component() > 0.5 { found.push(k) }
    in_front = place
  }

  found
}

pub fn run_seconds(edit night: Night, seconds: Int) {
  for _ in 0..seconds * ticks_per_second { night.step() }
}

pub fn step_with_no_gap(edit night: Night) {
  night.step()
  expect gaps(night.cart.counter(), night.line.places) == []
}

// A plain list of who's in line, kept by watching each person come and go. `joined_at` has the tick
// for everyone who has ever joined. People are known by their numbers. It keeps its own count of
// the money too, a payment at a time.
pub type Ledger {
  waiting: List<Int> = [],
  joined_at: Map<Int, Int> = Map(),
  served_in_time: List<Int> = [0, 0, 0],
  naira: Int = 0,
}

pub fn Ledger.new() -> Ledger { Ledger {} }

// Call this after each of the night's steps.
pub fn Ledger.follow(edit self, night: Night) {
  stall = night.line.stall
  for gone in night.departures {
    if gone.tick != night.now { continue }
    place = @waiting.find(gone.customer.number) else panic("someone left who wasn't in line")
    waited = night.now - (@joined_at.get(@waiting.remove(place)) else panic("they never joined"))
    expect waited <= 90 * 60
    if gone.is_fed {
      expect place == 0 and night.is_serving
      @take_payment(night, gone.customer.number)
    } else {
      expect waited >= 45 * 60 or stall.meat == 0
      if stall.meat > 0 and night.now < 8 * 60 * 60 { @naira -= 200 }
    }
  }

  for queuer in stall.queue[@waiting.size..] {
    number = queuer.customer.number
    expect night.crowd.has_smelled[number] and not @joined_at.has(number)
    @joined_at[number] = night.now
    @waiting.push(number)
  }

  expect stall.queue.map(queuer => Int(queuer.customer.number)) == @waiting
  expect gaps(night.cart.counter(), night.line.places) == []
  expect night.books.takings().total() == @naira
  expect night.books.orders.map(order => order.count) == @served_in_time.map(n => min(n, 150))
}

fn Ledger.take_payment(edit self, night: Night, number: Int) {
  @naira += 500
  for k, order in night.books.orders {
    if night.crowd.people[number].occasion == order.occasion and night.now < order.due {
      @served_in_time[k] += 1
      if @served_in_time[k] == 150 { @naira += 100_000 }
    }
  }
}

// Those who have joined or are on their way are just those who have smelled the smoke, once each.
pub fn Ledger.call_the_roll(self, night: Night) {
  var smellers = List<Int>()
  for number, has_smelled in night.crowd.has_smelled {
    if has_smelled { smellers.push(number) }
  }

  on_their_way = night.followers.map(follower => Int(follower.customer.number))
  expect (@joined_at.keys() + on_their_way).sorted() == smellers
}
