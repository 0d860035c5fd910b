import ./game { Game }

test "each ending gives the figure that decided it" {
  status = Status { ..Status(Game(1, 1.6, false)), clock: "3:20 am", meters_to_go: 42, meat: 1 }
  expect verdict(:crossed, status) == "Across the whole town, and sold out by 3:20 am."
  expect verdict(:sold_out_short, status) == "The meat ran out 42 m from the beach."
  expect verdict(:dawn, status) == "The sun is up, with 1 stick unsold."
}
