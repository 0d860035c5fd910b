import ./game { Game, game_with_the_last_stick, game_won }
import ./game_helpers { run_ticks }

test "each ending gives the figure that decided it" {
  status = Status { ..Status(Game(1, 1.6, false)), clock: "3:20 am", meters_to_go: 42, meat: 1 }
  expect verdict(:crossed, status) == "Across the whole town, and sold out by 3:20 am."
  expect verdict(:sold_out_short, status) == "The meat ran out 42 m from the beach."
  expect verdict(:dawn, status) == "The sun is up, with 1 stick unsold."
}

test "the closing card measures from the counter, though the tail was on the beach" {
  var game = game_with_the_last_stick(5)
  run_ticks(edit game, 60)
  game.apply(:toggle_serving)
  run_ticks(edit game, 60)
  status = Status(game)
  outcome = status.outcome else panic("the night goes on")
  expect headline(outcome) == "Sold out too soon"
  expect verdict(outcome, status) == "The meat ran out 5 m from the beach."
}

test "the closing card has the three parts of the takings, and their total" {
  expect reckoning(Status(game_won(40)).takings) == [
    ("Sticks", "₦1,500,000"),
    ("Orders", "₦200,000"),
    ("Paid out", "₦8,000"),
    ("Total", "₦1,692,000"),
  ]
}

test "the closing card says when Musa helped win, and when there's a new best" {
  won = Status(game_won(40))
  expect about_the_best(won, Standing {}) == []
  expect about_the_best(won, Standing { best: 1_692_000 })
    == ["Your best in this city is ₦1,692,000."]
  expect about_the_best(won, Standing { best: 1_692_000, is_new: true })
    == ["A new best!", "Your best in this city is ₦1,692,000."]
  expect about_the_best(won, Standing { best: 1_692_000, is_new: true, is_unsaved: true }).last()
    == "This browser couldn't save it."

  helped = Status { ..won, had_help: true }
  expect about_the_best(helped, Standing {})
    == ["Musa helped win this night, so it doesn't count toward your best."]
  expect about_the_best(Status { ..helped, outcome: :dawn }, Standing {}) == []
}
