// A line that comes to the north or south end of the beach turns there, and doesn't pile up.
// These play it out in a night, and lantern.tests tries the lantern alone.
import shading { vec2 }
import ../town/city { City }
import ../town/plan { beach_x }
import ./cart { Cart }
import ./grid { Point, ticks_per_second }
import ./helpers { run_seconds }
import ./night { Night, deserted_night, join_by_the_lantern }

fn is_heaped(night: Night) -> Bool {
  (places, counter) = (night.line.places, night.cart.counter())
  places.size >= 100 and places.all(place => place.distance_to(counter) <= 10)
}

// The player marks the beach once, and then only taps and fans.
fn play_with_no_heap(city: City) -> Night {
  var night = Night(city)
  night.pull_tail(city.plan.landing().place())
  night.let_go()
  while night.outcome() is none {
    beat = night.now % (3 * ticks_per_second)
    if beat == 0 and night.line.places.size < 300 { night.turn_skewers() }
    if beat == ticks_per_second {
      night.fan(vec2(if night.has_crossed { -1 } else { 1 }, 0), 0.8)
    }

    night.step()
    expect not is_heaped(night)
  }

  night
}

test "a cart that follows its line to the north end of the beach comes away again" {
  set_time_limit(5m)
  trail = play_with_no_heap(City(6)).cart.trail.map(stop => stop.at)
  arrival = trail.find_where(stop => stop.place().y < 12) else panic("it never got there")
  expect trail[arrival..].any(stop => stop.distance_to(trail[arrival]) > 50)
}

test "the night in city 6 whose line turns at the north end is won at 3:07 am with ₦1,586,800" {
  set_time_limit(5m)
  night = play_with_no_heap(City(6))
  minutes_after_ten = night.now / ticks_per_second
  expect night.outcome() == :crossed and minutes_after_ten == 5 * 60 + 7
  expect night.books.takings().total() == 1_586_800
}

test "a line that's left to itself never heaps up in the first forty cities" {
  set_time_limit(20m)
  _ = play_with_no_heap(City(u32(each(1..=40))))
}

test "a line that's dragged to either end of the beach and let go turns, and goes on growing" {
  set_time_limit(120s)
  (edge, outward) = each((F32(0), vec2(0, -1)), (F32(grid.rows), vec2(0, 1)))
  end = vec2(beach_x + F32(each(0..18)), edge)
  city = City(6)
  var night = deserted_night(city, city.ground, Cart(Point.near(end - outward * 20), outward))
  night.serve_or_hold(false)
  join_by_the_lantern(edit night, 60)
  night.pull_tail(end + outward * 30)
  run_seconds(edit night, 5)
  expect (night.tail().place() - end).length() < 1

  night.let_go()
  join_by_the_lantern(edit night, 300)
  places = night.line.places
  expect places.size == 360 and (night.tail().place().y - edge).abs() > 20
  for k in 0..=260 {
    expect places[k..k + 100].any(place => place.distance_to(places[k]) > 10)
  }
}
