import shading { direction, vec2 }
import ./game_helpers { apply_all, hand_at_the_tail, run_ticks, run_ticks_with_ledger }
import ./rules/books { night_won }
import ./rules/helpers { Ledger }
import ./rules/night { night_with_the_last_stick }
import ./rules/rush { night_with_guests }
import ./status { Status }

type Touch = on_the_lantern | elsewhere | slide(u8, u8) | lift | second_finger | pinch | map

type Whim = turn | fan(u8) | drag(u8, u8) | lead(u8) | bend(u8) | hold | hand_over
type Whims = List<Whim> where it.size <= 24

pub fn game_with_the_last_stick(meters_short: F32) -> Game {
  Game { ..Game(1, 1.6, false), night: night_with_the_last_stick(meters_short) }
}

pub fn game_won(gave_up: Size) -> Game { Game { ..Game(7, 1.6, false), night: night_won(gave_up) } }

// The wedding's order is the first. It stands at `count`, and its guests are all the line.
pub fn game_with_guests(count: Size, in_line: Size, is_watching: Bool = false) -> Game {
  Game { ..Game(1, 1.6, is_watching), night: night_with_guests(count, in_line) }
}

// He's holding service, and is in the middle of bending the line.
pub fn game_in_a_funnel() -> Game {
  var game = Game(1, 1.6, true)
  while not game.night.lantern.is_held { game.step() }
  game
}

fn inputs_for(whim: Whim, game: Game) -> List<Input> {
  match whim {
    :turn => [:turn_skewers]
    :fan(angle) => [:fan(direction(F32(angle)))]
    :drag(x, y) => [:press(hand_at_the_tail(game)), :move(vec2(F32(x), F32(y)) / 128 - 0.5)]
    :lead(angle) => [:lead(direction(F32(angle)))]
    :bend(angle) => [:bend(direction(F32(angle)))]
    :hold => [:toggle_serving]
    :hand_over => [:toggle_apprentice]
  }
}

test "any move takes over from the apprentice, and looking around doesn't" {
  var game = Game(1, 1.6, true)
  apply_all(edit game, [:zoom(2), :toggle_whole_town])
  expect game.is_watching
  game.apply(
    each(
      Input.turn_skewers,
      :fan(vec2(1, 0)),
      :lead(vec2(1, 0)),
      :bend(vec2(1, 0)),
      :toggle_serving,
    )
  )
  expect not game.is_watching

  // He only lifts a hold of his own, so the player's is lifted for him.
  game.apply(:toggle_apprentice)
  expect game.is_watching and game.night.is_serving
}

test "a player who takes over in the middle of a funnel isn't left with Musa's hold or his grip" {
  set_time_limit(120s)
  var game = game_in_a_funnel()
  expect not game.night.is_serving
  inputs: List<Input> = each(
    [Input.turn_skewers],
    [Input.toggle_serving],
    [Input.toggle_apprentice],
    [Input.press(vec2(0.05, 0.05)), :lift],
  )

  apply_all(edit game, inputs)
  run_ticks(edit game, 1)
  expect not game.is_watching and game.night.is_serving and not game.night.lantern.is_held

  // Nor does he take it up again where he left off.
  game.apply(:toggle_apprentice)
  run_ticks(edit game, 1)
  expect game.night.is_serving and not game.night.lantern.is_held
}

test "a night has had help just when the apprentice has made a move in it" {
  var game = Game(1, 1.6, false)
  run_ticks(edit game, 1)

  // He's between two thoughts.
  game.apply(:toggle_apprentice)
  run_ticks(edit game, 30)
  game.apply(:toggle_apprentice)
  run_ticks(edit game, 60)
  expect not game.had_help and not game.night.lantern.was_ever_pulled

  game.apply(:toggle_apprentice)
  run_ticks(edit game, 300)
  game.apply(:turn_skewers)
  run_ticks(edit game, 60)
  expect game.had_help and not game.is_watching
}

test "a pinch only zooms, and leaves the apprentice playing" {
  var game = Game(1, 1.6, true)
  apply_all(edit game, [:press(vec2(0.2, 0.3)), :cancel, :zoom(0.5), :lift, :lift])
  expect game.is_watching
}

test "the apprentice leaves just when a touch has turned, fanned or dragged" (
  touches: List<Touch>,
) {
  set_time_limit(120s)
  var game = Game(1, 1.6, true)
  for touch in touches {
    game.apply(match touch {
      :on_the_lantern => :press(hand_at_the_tail(game))
      :elsewhere => :press(vec2(0.05, 0.05))
      :slide(x, y) => :move(vec2(F32(x), F32(y)) / 255)
      :lift => :lift
      :second_finger => :cancel
      :pinch => :zoom(1.2)
      :map => :toggle_whole_town
    })

    night = game.night
    has_moved = night.grill.rows_ready(0) < 3
      or not night.air.gusts.is_empty()
      or night.lantern.mark is not none
    expect game.is_watching == not has_moved
  }
}

test "the apprentice doesn't fan just ahead of the swipe that takes over from him" {
  var game = Game(1, 1.6, true)
  run_ticks(edit game, 30)
  game.apply(:press(vec2(0.1, 0.9)))
  run_ticks(edit game, 15)
  apply_all(edit game, [:move(vec2(0.1, 0.8)), :lift])
  expect game.night.air.fanned_at == 45 and game.night.air.fanned_toward == vec2(0, -1)
}

test "whatever the player does, the line stays tight and everyone is accounted for" (
  seed: u32,
  whims: Whims,
) {
  set_time_limit(120s)
  var game = Game(seed, 1.6, true), ledger = Ledger()
  run_ticks_with_ledger(edit game, edit ledger, 400)
  for whim in whims {
    apply_all(edit game, inputs_for(whim, game))
    run_ticks_with_ledger(edit game, edit ledger, 40)
    game.apply(:lift)

    night = game.night
    ledger.call_the_roll(night)
    expect night.crowd.has_smelled.count(has => has)
      == night.followers.size + night.line.stall.joined
    expect night.line.places.all(place => game.city.ground.is_open(place))
    expect game.city.ground.is_open(night.cart.grill())
  }
}

test "left alone, the apprentice wins cities 1, 2 and 8 at these times and with these takings" {
  set_time_limit(5m)
  (seed, clock, naira) =
    each((1, "3:33 am", 1_790_400), (2, "3:38 am", 1_797_200), (8, "4:26 am", 1_800_000))
  var game = Game(u32(seed), 1.6, true)
  while game.night.outcome() is none { game.step() }
  status = Status(game)
  expect status.outcome == :crossed and status.clock == clock and status.takings.total() == naira
}
