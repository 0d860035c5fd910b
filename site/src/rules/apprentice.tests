import ../test_players/meddling { Meddling, meddling_ticks }
import ../town/plan { beach_x }
import ./helpers { Ledger }
import ./night { in_a_rush }

// He has some 500 customers then, in the city that's meddled with.
const meddling_starts = 130 * ticks_per_second

// The ledger checks every tick.
fn play_a_night(seed: u32, player: Meddling = :hands_off) -> Night {
  city = City(seed)
  var night = Night(city), musa = Apprentice(city), ledger = Ledger()
  var ticks_dragged = 0
  while night.outcome() is none {
    musa.play(edit night)
    player.play(edit night, meddling_starts)
    night.step()
    ledger.follow(night)
    is_meddling = player.drags and meddling_starts < night.now <= meddling_starts + meddling_ticks
    is_his_own = musa.funneling_to() is not none and not is_meddling
    if night.lantern.is_held and night.line.places.size > 50 and not is_his_own {
      ticks_dragged += 1
    }
  }

  expect ticks_dragged == if player.drags { meddling_ticks } else { 0 }
  let_the_last_arrive(night, edit ledger)
  night
}

// Nobody who smelled the smoke has got stuck on their way to the line.
fn let_the_last_arrive(take night: Night, edit ledger: Ledger) {
  for _ in 0..60 * ticks_per_second {
    night.step()
    ledger.follow(night)
  }

  expect night.followers.is_empty()
  ledger.call_the_roll(night)
}

// slow/sell_out.stet does the same for hundreds of cities.
test "the first city can be crossed and sold out by dawn, with all three orders filled" {
  set_time_limit(5m)
  night = play_a_night(1)
  expect night.outcome() == :crossed and night.line.stall.sold == 3000
  expect night.fed.size >= 4
  expect night.books.orders.map(order => night.state_of(order)) == [:filled, :filled, :filled]

  // The cart has rolled the whole way, without a jump.
  trail = night.cart.trail
  expect trail.any(stop => stop.at.place().x >= beach_x)
  for k in 1..trail.size { expect trail[k].at.distance_to(trail[k - 1].at) < 1 }
}

// The line once got stuck at a corner in city 62, and city 79 has a long way with few people on it.
test "two awkward cities can be crossed and sold out by dawn" {
  set_time_limit(5m)
  expect play_a_night(each(62, 79)).outcome() == :crossed
}

test "a night can still be won after the line has been held, dragged about, or both" {
  set_time_limit(5m)
  player = each(Meddling.hold, :drag, :hold_and_drag)
  night = play_a_night(106, player: player)
  expect night.outcome() == :crossed
  if player.holds { expect night.line.stall.gone_home > 300 }
}

test "no cloud of Musa's waits over three seconds in twenty cities, whether or not he's held up" {
  set_time_limit(5m)
  (city, is_held_up) = (City(u32(each(1..=20))), each(false, true))
  var night = Night(city), musa = Apprentice(city), waited = 0
  while night.outcome() is none {
    musa.play(edit night)
    if is_held_up { night.serve_or_hold(night.now / ticks_per_second % 60 < 40) }
    (pent_up, sold) = (night.grill.pent_up, night.line.stall.sold)
    night.step()
    waited = if 0 < pent_up == night.grill.pent_up { waited + 1 } else { 0 }
    expect waited <= 3 * ticks_per_second
    expect night.is_serving or night.line.stall.sold == sold
  }
}

test "Musa doesn't hold the line for a funnel while the player's rush is on" {
  set_time_limit(5m)
  city = City(1)
  var night = Night(city), musa = Apprentice(city)
  loop {
    var (rushed, his_twin) = (in_a_rush(night), copy musa)
    his_twin.play(edit rushed)
    expect rushed.is_serving and rushed.is_rushing()
    musa.play(edit night)
    if not night.is_serving { return }
    for _ in 1..ticks_between_thoughts {
      night.step()
      musa.play(edit night)
    }

    night.step()
  }
}
