import ./game_helpers { game_on, run_ticks }

test "a crowd has a sign over it only while it's in view" {
  var game = Game(1, 1.6, false)
  expect not signs(game).any(sign => sign.occasion == :football)

  game.apply(:toggle_whole_town)
  run_ticks(edit game, 300)
  expect signs(game).size == 8
  for k, sign in signs(game) {
    venue = game.city.plan.venues[k]
    expect sign.occasion == venue.occasion
      and venue.distance_to(game.framing.camera.place_at(sign.at)) < 0
  }
}

test "a sketch has every sixth point, in cells" {
  expect sketch(List.filled_by(13, k => Point.near(vec2(F32(k), 50)))) == "0,50 6,50 12,50 "
}

test "on a phone, each order has its sign when the whole town is shown" (seed: u32) {
  set_time_limit(120s)
  var game = game_on(Stage(vec2(6, 236), vec2(378, 425), vec2(390, 780)), seed, false)
  game.apply(:toggle_whole_town)
  run_ticks(edit game, 200)
  for order in game.city.orders {
    expect signs(game).any(sign => sign.occasion == order.occasion)
  }
}

// The cart and the lantern once crowded out the last order's sign, at the edge of a small stage.
test "each order keeps its sign in the view of the whole town, wherever the cart has got to" {
  set_time_limit(5m)
  stage = each(
    Stage(vec2(10, 62), vec2(566, 200), vec2(800, 500)),
    Stage(vec2(6, 236), vec2(378, 300), vec2(390, 780)),
  )

  var game = game_on(stage, 1, true)
  game.apply(:toggle_whole_town)
  while game.night.outcome() is none {
    run_ticks(edit game, 200)
    for order in game.city.orders {
      expect signs(game).any(sign => sign.occasion == order.occasion)
    }
  }
}
