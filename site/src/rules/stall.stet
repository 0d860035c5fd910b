// The queue, and the meat. Other modules can only change a Stall through these methods, so
// its rules hold whatever they do.
import ./crowd { Customer }
import ./grid { ticks_per_second }

// The night begins with this many sticks of suya, and each customer buys one.
pub const stock = 3_000

// People in line fidget and turn red for this long before they go home.
pub const warning_ticks = 10 * ticks_per_second

// One person in the queue. Tickets count up from 0 as people join, and `leaves_at` is the tick when
// their patience runs out.
pub data Queuer { ticket: Int, customer: Customer, leaves_at: Int }

pub fn Queuer.is_about_to_give_up(self, now: Int) -> Bool { @leaves_at - now < warning_ticks }

// `arrivals` has everyone who has ever joined, by their ticket.
pub type Stall {
  pub readonly queue: List<Queuer> = [],
  pub readonly meat: Size = stock,
  pub readonly sold: Int = 0,
  pub readonly gone_home: Int = 0,
  pub readonly joined: Int = 0,
  pub readonly arrivals: ProofOnly<List<Customer>> = proof_only([]),
  last_served: Int = -1,
}
  // The queue is in the order that people joined, and nobody in it has been passed over.
  claim every later in 0..@queue.size {
    every earlier in 0..later { @queue[earlier].ticket < @queue[later].ticket }
  }
  claim every queuer in @queue { @last_served < queuer.ticket < @joined }
  claim -1 <= @last_served < @joined
  // Each ticket stays with the person who was given it.
  claim @arrivals.size == @joined
  claim every queuer in @queue { @arrivals[queuer.ticket] == queuer.customer }
  // No stick and no customer is ever lost.
  claim @meat + @sold == stock
  claim @joined == @queue.size + @sold + @gone_home

pub fn Stall.new() -> Stall { Stall {} }

pub fn Stall.join(edit self, customer: Customer, leaves_at: Int) {
  claim @queue == old @queue + [Queuer { ticket: old @joined, customer, leaves_at }]
  claim @meat == old @meat
  claim @arrivals == old @arrivals + [customer]

  @queue.push(Queuer { ticket: @joined, customer, leaves_at })
  @joined += 1
  @arrivals = proof_only(@arrivals + [customer])
}

// Sells a stick to whoever is first.
pub fn Stall.serve(edit self) -> Queuer? {
  claim (result is none) == (old @queue.is_empty() or old @meat == 0)
  claim if result is none { identical(self, old self) }
  claim if result is some(served) { old @queue == [served] + @queue and @meat == old @meat - 1 }

  // Nobody is left waiting who came before them.
  claim if result is some(served) {
    every queuer in @queue { served.ticket < queuer.ticket }
  }

  if @queue.is_empty() or @meat == 0 { return none }
  served = @queue.remove(0)
  @last_served = served.ticket
  @meat -= 1
  @sold += 1
  served
}

// Whether this person still has a reason to wait.
pub spec fn Stall.keeps(self, queuer: Queuer, now: Int) -> Bool {
  @meat > 0 and now < queuer.leaves_at
}

// Sends home one person who has no more reason to wait. Returns their place in the queue, and
// who they were.
pub fn Stall.send_one_home(edit self, now: Int) -> (Size, Queuer)? {
  claim if result is some((place, gone)) {
    place <= @queue.size
      and old @queue == @queue[..place] + [gone] + @queue[place..]
      and (@meat == 0 or gone.leaves_at <= now)
  }

  claim if result is none { identical(self, old self) }
  claim if result is none {
    every queuer in @queue { @meat > 0 and now < queuer.leaves_at }
  }

  claim @meat == old @meat

  place = try @queue.find_last_where(queuer => @meat == 0 or queuer.leaves_at <= now)
  @gone_home += 1
  (place, @queue.remove(place))
}
