import ./game { Game }

test "each thing is announced once, and a new night announces nothing" {
  start = Status(Game(1, 1.6, false))
  later = Status { ..start, tick: 9000, fed: [:bus_park], has_power: false, meters_to_go: 0 }
  expect between(start, later) == [
    "First sale to the bus park crowd!",
    "NEPA don take light. The power is out.",
    "You've reached the far side of town!",
  ]
  expect between(later, Status { ..later, has_power: true }) == ["Up NEPA! The power is back."]
  expect between(later, later).is_empty() and between(later, start).is_empty()
}

test "an order is announced when it's filled or missed, and not again" {
  start = Status(Game(1, 1.6, false))
  var later = Status { ..start, tick: 9000 }
  (later.orders[0].state, later.orders[1].state) = (:filled, :missed)
  expect between(start, later)
    == ["Wedding order filled! That's ₦100,000.", "Dambe ring order missed."]
  expect between(later, Status { ..later, tick: 9001 }).is_empty()
  expect between(later, start).is_empty()
}
