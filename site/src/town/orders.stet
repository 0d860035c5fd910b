// The three crowds that have ordered ahead, and when each wants its suya.
import random
import ../rules/grid { ticks_per_second }
import ./venues { Occasion, Venue }

const order_count = 3

// Half an hour on the clock passes in half a minute.
const half_hour = 30 * ticks_per_second

// When each square's order would be due, from west to east, in half hours after 10 pm. The further
// the cart has to roll, the longer it's given. The westernmost square never orders.
const due_times = [5, 6, 8, 9, 10, 11, 12]

// `due` is the first tick that's too late.
pub data CrowdOrder { occasion: Occasion, due: Int }

// They're in the order that they fall due. They have their own random numbers, so that they change
// nothing else in the city.
pub fn choose(seed: u32, venues: [Venue]) -> List<CrowdOrder> {
  var rng = random.stream(seed, 3)
  var possible = List.filled_by(due_times.size, k => CrowdOrder {
    occasion: venues[k + 1].occasion,
    due: due_times[k] * half_hour,
  })

  loop {
    rng.shuffle(edit possible)
    chosen = possible[..order_count].sorted_by(order => order.due)
    if chosen.any(order => order.occasion is :bus_park | :wedding | :football) { return chosen }
  }
}
