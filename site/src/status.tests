import shading { vec2 }
import ./rules/night { dawn_tick }

test clock {
  0         => "10:00 pm"
  119 * 60  => "11:59 pm"
  120 * 60  => "12:00 am"
  185 * 60  => "1:05 am"
  dawn_tick => "6:00 am"
}

test "the advice teaches each move in turn" {
  var game = Game(1, 1.6, false)
  expect Status(game).advice == :turn
  game.apply(:turn_skewers)
  expect Status(game).advice == :fan
  game.apply(:fan(vec2(1, 0)))
  expect Status(game).advice == :drag
  game.apply(:lead(vec2(1, 0)))
  expect Status(game).advice == :find_a_crowd
}
