// A rush, as the player starts one. rules/rush.tests has the rush itself, and framing.tests has the
// camera during one.
import shading { vec2 }
import ./game { Game, Input, game_with_guests }
import ./game_helpers { apply_all, run_ticks, run_ticks_with_ledger }
import ./rules/helpers { Ledger }

test "a rush takes over from the apprentice, and isn't his help" {
  var game = game_with_guests(100, 60, is_watching: true)
  game.apply(:rush(0))
  expect not game.is_watching
  run_ticks(edit game, 20 * 60)
  expect game.night.books.orders[0].count == 150 and not game.had_help
}

test "the key of an order that can't be rushed leaves the apprentice playing" {
  (guests, order_index) = each((49, 0), (60, 1), (60, 2))
  var game = game_with_guests(100, guests, is_watching: true)
  game.apply(:rush(order_index))
  expect game.is_watching and game.night.rush == :unused
}

test "a rush goes on through every move but a hold" {
  var game = game_with_guests(0, 150)
  apply_all(edit game, [:toggle_serving, :rush(0)])
  input = each(Input.turn_skewers, :bend(vec2(0, 1)), :rush(0), :toggle_apprentice, :toggle_serving)
  for _ in 0..2 {
    run_ticks(edit game, 50)
    game.apply(input)
  }

  run_ticks(edit game, 50)
  expect (game.night.books.orders[0].count == 150) == (input != :toggle_serving)
  expect game.night.rush == :spent
}

test "left alone, the apprentice never rushes, and wins city 5 with ₦1,694,800" {
  set_time_limit(5m)
  var game = Game(5, 1.6, true), could_have = false
  while game.night.outcome() is none {
    game.step()
    if [0, 1, 2].any(order_index => game.night.can_rush(order_index)) { could_have = true }
  }

  expect could_have and game.night.rush == :unused
  expect game.night.outcome() == :crossed and game.night.books.takings().total() == 1_694_800
}

// The ledger checks every tick.
test "in a real night, a rush fills its order in turn, and the apprentice can then go on and win" {
  set_time_limit(5m)
  var game = Game(6, 1.6, true), ledger = Ledger()
  order_index = each(0, 1, 2)
  while not game.night.can_rush(order_index) {
    expect game.night.outcome() is none
    run_ticks_with_ledger(edit game, edit ledger, 1)
  }

  apply_all(edit game, [:rush(order_index), :toggle_apprentice])
  run_ticks_with_ledger(edit game, edit ledger, 20 * 60)
  expect game.night.books.orders[order_index].count == 150 and game.night.rush == :spent
  while game.night.outcome() is none { run_ticks_with_ledger(edit game, edit ledger, 1) }
  expect game.night.outcome() == :crossed
}
