import shading { Vec2, vec2 }
import ./game { game_in_a_funnel }
import ./game_helpers {
  apply_all, game_with_a_line, hand_at, hand_at_the_tail, hold_tap_and_fan, run_ticks,
}
import ./rules/night { dawn_tick, join_in_a_row }
import ./rules/rush { night_with_guests }

// Plays on until the clock turns to this time.
fn status_at(edit game: Game, time: Str) -> Status {
  while clock(game.night.now) != time { game.step() }
  Status(game)
}

fn drag_ticks(edit game: Game, offset: Vec2, ticks: Int) {
  for _ in 0..ticks {
    game.apply(:move(hand_at(game, game.night.cart.grill().place() + offset)))
    game.step()
  }
}

// The line is held, and the hand has dragged its tail to this offset from the grill.
fn game_with_tail_at(offset: Vec2) -> Game {
  var game = game_with_a_line()
  game.apply(:press(hand_at_the_tail(game)))
  drag_ticks(edit game, offset, 300)
  game
}

fn blames_the_line(game: Game) -> Bool {
  Status(game).advice is some(advice) and advice.text.contains("standing on your grill")
}

test clock {
  0         => "10:00 pm"
  119 * 60  => "11:59 pm"
  120 * 60  => "12:00 am"
  185 * 60  => "1:05 am"
  dawn_tick => "6:00 am"
}

test naira {
  0         => "₦0"
  1_692_000 => "₦1,692,000"
  -6_000    => "−₦6,000"
}

test "the advice teaches each move in turn" {
  var game = Game(1, 1.6, false)
  expect Status(game).advice == :turn
  game.apply(:turn_skewers)
  expect Status(game).advice == :fan
  game.apply(:fan(vec2(1, 0)))
  expect Status(game).advice == :drag
  game.apply(:lead(vec2(1, 0)))
  expect Status(game).advice == :find_a_crowd
}

test "a player who holds the line and waits is told to lead it, to serve it, and to find a crowd" {
  var game = Game(1, 1.6, false)
  apply_all(edit game, hold_tap_and_fan + [:lead(vec2(1, 0))])
  expect status_at(edit game, "10:10 pm").advice?.text
    == "Your cart follows the line. Drag the lantern on toward the beach."
  expect status_at(edit game, "10:40 pm").advice?.text
    == "People are turning red. Serve them before they go home!"

  late = status_at(edit game, "11:55 pm")
  expect late.gone_home == 137 and game.night.line.stall.joined == 137
  expect late.advice?.text == "The line is short. Funnel some smoke into a crowd."
}

test "there's no advice while Musa plays, and whoever takes over a long line is told to ease off" {
  set_time_limit(120s)
  var game = Game(1, 1.6, true)
  while game.night.line.places.size + game.night.followers.size <= 520 { game.step() }
  expect Status(game).clock == "11:24 pm" and Status(game).advice is none
  game.apply(:toggle_apprentice)
  expect Status(game).advice?.text == "That's a long wait. Go easy on the smoke."
}

test "in city 1, captions follow Musa as he sizes up the corner, funnels, and serves again" {
  set_time_limit(120s)
  var game = Game(1, 1.6, true)
  sizing_up = status_at(edit game, "10:38 pm")
  expect not sizing_up.is_serving
  expect sizing_up.caption == "Musa holds the line, and sizes up the corner."
  expect status_at(edit game, "10:45 pm").caption
    == "Musa holds the line and bends it, to funnel smoke round the corner to the wedding crowd."

  done = status_at(edit game, "10:55 pm")
  expect done.caption is none and done.is_serving
}

test "a caption says what Musa's bend is for, until he has done or the player takes over" {
  set_time_limit(120s)
  var game = game_in_a_funnel()
  expect Status(game).caption
    == "Musa holds the line and bends it, to funnel smoke round the corner to the wedding crowd."

  if each(false, true) { game.apply(:turn_skewers) }
  while not game.night.is_serving {
    expect Status(game).caption is not none
    game.step()
  }

  expect Status(game).caption is none
}

test "a player who keeps the tail on the grill is told why no smoke comes, and gets it all later" {
  var game = game_with_tail_at(vec2(0, 0))
  game.apply(:turn_skewers)
  for _ in 0..300 {
    drag_ticks(edit game, vec2(0, 0), 1)
    expect game.night.smoke.wisps.is_empty() and blames_the_line(game)
  }

  game.apply(:lift)
  var seen = Set<Int>()
  for tick in 1..=360 {
    game.step()
    for wisp in game.night.smoke.wisps { seen.add(wisp.seed) }
    if tick == 180 { expect seen.size > 0 and not blames_the_line(game) }
  }

  expect seen.size == 300
}

test "wherever the line stands, a turned row makes smoke or the advice says why not" {
  set_time_limit(120s)
  var game = game_with_tail_at(vec2(F32(each(-2..=2)), F32(each(-2..=2))))
  game.apply(:lift)
  expect not blames_the_line(game)
  game.apply(:turn_skewers)
  run_ticks(edit game, 10)
  expect blames_the_line(game) == game.night.smoke.wisps.is_empty()
}

test "each order that can be rushed has a button, until one is, and only that one is rushing" {
  var night = night_with_guests(100, 50)
  join_in_a_row(edit night, 150, :football)
  expect orders(night).map(order => order.can_rush) == [true, true, false]
  night.start_rush(1)
  expect orders(night).map(order => order.is_rushing) == [false, true, false]
  expect not orders(night).any(order => order.can_rush)
}
