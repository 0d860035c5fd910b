import ./game { Game }

// The line is held, and everyone who smelled the smoke has joined it.
fn game_with_a_line() -> Game {
  after(Game(1, 1.6, false), [:toggle_serving, :turn_skewers, :fan(vec2(1, 0))], 1500)
}

fn after(take game: Game, inputs: [Input], ticks: Int) -> Game {
  for input in inputs { game.apply(input) }
  for _ in 0..ticks { game.step() }
  game
}

test "a key can bend the line" {
  game = game_with_a_line()
  tail = game.night.tail()
  expect keys.any(key => after(game, [key.id], 60).night.tail().distance_to(tail) > 2)
}
