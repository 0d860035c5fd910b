import ../town/city { City }
import ./apprentice { Apprentice }
import ./helpers { Ledger }

fn smellers_from(night: Night, crowd: Occasion) -> Int {
  List
    .filled_by(30_000, k => k)
    .count(k => night.crowd.has_smelled[k] and night.crowd.people[k].occasion == crowd)
}

// He funnels in three more of the first twenty cities, later in the night.
test "in ten of the first twenty cities, Musa's bend takes smoke round a corner to an open order" {
  set_time_limit(5m)
  city = City(each(1, 2, 3, 4, 7, 9, 10, 11, 12, 14))
  var night = Night(city), musa = Apprentice(city), ledger = Ledger()
  while musa.funneling_to() is none and night.outcome() is none {
    musa.play(edit night)
    expect not night.lantern.is_held
    night.step()
    ledger.follow(night)
  }

  crowd = musa.funneling_to() else panic("he never funneled")
  expect night.books.orders.any(order => order.occasion == crowd and night.state_of(order) == :open)
  venue = city.plan.venues.first_where(square => square.occasion == crowd) else panic("no square")
  expect not city.ground.can_see(night.cart.grill().place(), venue.middle().place())

  // This night gets his taps, his fanning and his hold, but its line is left alone.
  var unbent = copy night, ticks_dragged = 0
  (already, sold) = (smellers_from(night, crowd), night.line.stall.sold)
  for _ in 0..20 * 60 {
    (turned_at, fanned_at) = (copy night.grill.turned_at, night.air.fanned_at)
    musa.play(edit night)
    if night.grill.turned_at != turned_at { unbent.turn_skewers() }
    if night.air.fanned_at != fanned_at { unbent.fan(night.air.fanned_toward, 0.8) }
    unbent.serve_or_hold(night.is_serving)
    if night.lantern.is_held {
      ticks_dragged += 1
      expect not night.is_serving and night.line.stall.sold == sold
    }

    night.step()
    ledger.follow(night)
    unbent.step()
  }

  (with_bend, without) =
    (smellers_from(night, crowd) - already, smellers_from(unbent, crowd) - already)
  expect with_bend * 2 >= without * 3 and with_bend >= without + 30
  expect ticks_dragged > 60 and night.is_serving and not night.lantern.is_held
}
