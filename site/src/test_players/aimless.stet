// A player who pays the orders no heed, to show that they have to be aimed for.
import shading { vec2 }
import ../rules/grid { ticks_per_second }
import ../rules/night { Night }
import ../town/city { City }
import ../town/plan { beach_x }

const ticks_between_taps = 3 * ticks_per_second

// They mark the beach once, tap every three seconds, and fan east a second after each tap.
pub fn fills_every_order(city: City) -> Bool {
  var night = Night(city)
  night.pull_tail(vec2(beach_x + 8, city.start.place().y))
  night.let_go()
  loop {
    states = night.books.orders.map(order => night.state_of(order))
    if states.has(:missed) or not states.has(:open) { return not states.has(:missed) }
    if night.now % ticks_between_taps == 0 { night.turn_skewers() }
    if night.now % ticks_between_taps == ticks_per_second { night.fan(vec2(1, 0), 0.8) }
    night.step()
  }
}
