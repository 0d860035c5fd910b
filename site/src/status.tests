import shading { Vec2, vec2 }
import ./game { Input }
import ./rules/night { dawn_tick }

test clock {
  0         => "10:00 pm"
  119 * 60  => "11:59 pm"
  120 * 60  => "12:00 am"
  185 * 60  => "1:05 am"
  dawn_tick => "6:00 am"
}

test "the advice teaches each move in turn" {
  var game = Game(1, 1.6, false)
  expect Status(game).advice == :turn
  game.apply(:turn_skewers)
  expect Status(game).advice == :fan
  game.apply(:fan(vec2(1, 0)))
  expect Status(game).advice == :drag
  game.apply(:lead(vec2(1, 0)))
  expect Status(game).advice == :find_a_crowd
}

// The line is held, and its tail has been dragged to this offset from the grill and left there.
fn game_with_tail_at(offset: Vec2) -> Game {
  var game = Game(1, 1.6, false)
  for input in [Input.toggle_serving, :turn_skewers, :fan(vec2(1, 0))] { game.apply(input) }
  for _ in 0..1500 { game.step() }
  game.apply(:press(game.camera.uv_of(game.night.tail().place())))
  for _ in 0..300 {
    game.apply(:move(game.camera.uv_of(game.night.cart.grill().place() + offset)))
    game.step()
  }

  game.apply(:lift)
  game
}

fn blames_the_line(game: Game) -> Bool {
  Status(game).advice is some(advice) and advice.text.contains("standing on your grill")
}

test "a player whose line is on the grill is told why no smoke comes, and gets it later" {
  var game = game_with_tail_at(vec2(0, 0))
  game.apply(:turn_skewers)
  for _ in 0..300 { game.step() }
  expect game.night.smoke.wisps.is_empty()
  expect blames_the_line(game)

  game.apply(:bend(vec2(0, 1)))
  for _ in 0..60 { game.step() }
  expect not game.night.smoke.wisps.is_empty() and not blames_the_line(game)
}

test "wherever the line stands, a turned row makes smoke or the advice says why not" {
  set_time_limit(120s)
  var game = game_with_tail_at(vec2(F32(each(-2..=2)), F32(each(-2..=2))))
  expect not blames_the_line(game)
  game.apply(:turn_skewers)
  for _ in 0..10 { game.step() }
  expect blames_the_line(game) == game.night.smoke.wisps.is_empty()
}
