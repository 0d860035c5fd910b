test "a crowd has a sign over it only while it's in view" {
  var game = Game(1, 1.6, false)
  expect not signs(game).any(sign => sign.occasion == :football)

  game.apply(:toggle_whole_town)
  for _ in 0..300 { game.step() }
  expect signs(game).size == 8
  for k, sign in signs(game) {
    venue = game.city.plan.venues[k]
    expect sign.occasion == venue.occasion and venue.distance_to(game.camera.place_at(sign.at)) < 0
  }
}

test "a sketch has every sixth point, in cells" {
  expect sketch(List.filled_by(13, k => Point.near(vec2(F32(k), 50)))) == "0,50 6,50 12,50 "
}
