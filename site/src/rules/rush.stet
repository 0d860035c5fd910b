// Once a night, the line can be served at top speed for the sake of one order. night.stet does the
// serving. This has the limits, and the facts about a queue that show that they leave time enough.
import ../town/venues { Occasion }
import ./stall { Queuer }

// A rush sells a stick in each tick, so that's time enough to serve all of the longest line.
pub const rush_seconds = 20
pub const longest_line_to_rush = 1_000

// `order_index` is a position in the books' orders, and `ends_at` is the last tick of the rush.
pub type Rush = unused | under_way(order_index: Int, ends_at: Int) | spent

// The "guests" below are the people of the order's crowd.
pub spec fn first(queue: [Queuer], most: Int) -> [Queuer] { queue[..min(max(most, 0), queue.size)] }

pub spec fn guests_among(queue: [Queuer], occasion: Occasion) -> Int {
  queue.count(queuer => queuer.customer.occasion == some(occasion))
}

pub spec fn loses_a_guest(queue: [Queuer], occasion: Occasion, now: Int) -> Bool {
  queue.any(queuer => queuer.customer.occasion == some(occasion) and queuer.leaves_at <= now)
}

// When other people go home, no guest ends up further back.
proof fn leavers_bring_guests_nearer(queue: [Queuer], most: Int, occasion: Occasion, now: Int) {
  require not loses_a_guest(queue, occasion, now)
  claim guests_among(first(queue.filter(queuer => now < queuer.leaves_at), most), occasion)
    >= guests_among(first(queue, most), occasion)

  if queue.size > 0 and most > 0 {
    leavers_bring_guests_nearer(queue[1..], most - 1, occasion, now)
    rest = queue[1..].filter(queuer => now < queuer.leaves_at)
    prove first(queue, most) == [queue[0]] + first(queue[1..], most - 1)
    if now < queue[0].leaves_at {
      prove first([queue[0]] + rest, most) == [queue[0]] + first(rest, most - 1)
    } else {
      prove guests_among(first(rest, most), occasion)
        >= guests_among(first(rest, most - 1), occasion)
    }
  }
}

// `before` is the queue as a tick begins, `stayed` is those who weren't served and didn't give up,
// and `after` has any newcomer too.
pub proof fn a_sale_brings_guests_nearer(
  before: [Queuer],
  stayed: [Queuer],
  after: [Queuer],
  most: Int,
  occasion: Occasion,
  now: Int,
) {
  claim if before.size > 0
      and most > 0
      and stayed == before[1..].filter(queuer => now < queuer.leaves_at)
      and after.size >= stayed.size
      and after[..stayed.size] == stayed
      and not loses_a_guest(before[1..], occasion, now) {
    guests_among(first(after, most - 1), occasion)
        + Int(before[0].customer.occasion == some(occasion))
      >= guests_among(first(before, most), occasion)
  }

  if before.size > 0 and not loses_a_guest(before[1..], occasion, now) {
    leavers_bring_guests_nearer(before[1..], most - 1, occasion, now)
  }
}
