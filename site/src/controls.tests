import ./game { Game }
import ./game_helpers {
  Compass, apply_all, game_with_a_line, hand_at, hand_at_the_tail, heading_of, run_ticks,
}
import ./rules/grid { Point }

type Effect = smoke | gust | mark | bend | zoom_in | zoom_out

fn a_second_after(inputs: [Input], take game: Game) -> Game {
  apply_all(edit game, inputs)
  run_ticks(edit game, 60)
  game
}

// What has changed a second after these inputs, in a game that was at rest.
fn effects_of(inputs: [Input], game: Game) -> List<Effect> {
  later = a_second_after(inputs, game)
  Effect.all.filter(effect => match effect {
    :smoke => not later.night.smoke.wisps.is_empty()
    :gust => not later.night.air.gusts.is_empty()
    :mark => later.night.lantern.was_ever_pulled
    :bend => later.night.tail().distance_to(game.night.tail()) > 2
    :zoom_in => later.night.tail() == game.night.tail()
      and later.framing.camera.height < game.framing.camera.height * 0.9
    :zoom_out => later.night.tail() == game.night.tail()
      and not later.shows_whole_town()
      and later.framing.camera.height > game.framing.camera.height * 1.1
  })
}

// Presses the key that has this label on the help sheet.
fn after_key(game: Game, label: Str) -> Game {
  key = keys.first_where(command => command.label == label) else panic("no such key")
  a_second_after([key.id], game)
}

// Presses a key, and returns how many ticks pass before its mark has gone.
fn lead_and_wait(edit game: Game, compass: Compass) -> Int {
  start = game.night.now
  game.apply(:lead(heading_of(compass)))
  while game.night.lantern.mark is not none and game.night.outcome() is none { game.step() }
  game.night.now - start
}

test "whatever the pointer can do, so can a key" {
  game = game_with_a_line()
  var by_pointer = effects_of([:zoom(2)], game) + effects_of([:zoom(0.5)], game)
  for from in [vec2(0.1, 0.1), hand_at_the_tail(game)] {
    by_pointer += effects_of([:press(from), :lift], game)
    by_pointer += effects_of([:press(from), :move(from - 0.2)], game)
  }

  expect Effect.all.all(effect => by_pointer.has(effect))
  by_key = keys.flat_map(key => effects_of([key.id], game))
  expect Effect.all.filter(effect => not by_key.has(effect)) == []
}

test "each key fans, leads or bends the way that its label says, and then lets go" {
  // The tail is brought to the middle of the street, where it has slack and room on every side.
  var game = game_with_a_line()
  middle = hand_at(game, game.night.tail().place() + vec2(-8, 4))
  apply_all(edit game, [:press(hand_at_the_tail(game)), :move(middle)])
  run_ticks(edit game, 120)
  game.apply(:lift)
  run_ticks(edit game, 30)
  tail = game.night.tail().place()
  for compass in Compass.all {
    (name, heading) = (compass.name, heading_of(compass))
    expect after_key(game, "Fan {name}").night.air.fanned_toward == heading

    led = after_key(game, "Lead the line {name}").night
    expect led.tail().place() == tail
    expect led.lantern.mark is some(mark) and (mark - tail).dot(heading) > 3

    bent = after_key(game, "Bend the line {name}").night
    expect (bent.tail().place() - tail).dot(heading) > 2 and not bent.lantern.is_held
  }
}

test "the keys 1, 2 and 3 each rush the order with that number" {
  number = each(1..=3)
  expect keys.filter(key => key.keys == "{number}").map(key => key.id)
    == [:rush(order_index: number - 1)]
}

test "a key that's held down fans no more than five times a second" {
  var game = Game(1, 2, false)
  for _ in 0..60 {
    game.apply(:fan(vec2(1, 0)))
    game.step()
  }

  expect game.night.air.fanned_at == 48
}

test "leading the line into a wall leaves its mark as far up the street as it was" {
  var game = Game(1, 1.6, false)
  for _ in 0..6 { game.apply(:lead(vec2(1, 0))) }
  before = game.night.lantern.mark else panic("no mark")
  expect before.x > game.night.tail().place().x + 55
  game.apply(:lead(vec2(0, 1)))
  expect game.night.lantern.mark is some(mark) and (mark.x - before.x).abs() < 0.1
}

test "a key moves the mark straight on for ten meters, unless something is in the way" (
  seed: u32,
  presses: List<Compass>,
) {
  set_time_limit(120s)
  var game = Game(seed, 1.6, false)
  for compass in presses {
    from = game.night.lantern.mark else game.night.tail().place()
    heading = heading_of(compass)
    game.apply(:lead(heading))
    mark = game.night.lantern.mark else panic("no mark")
    (along, aside) = ((mark - from).dot(heading), (mark - from).cross(heading))
    expect -0.01 < along < 10.01 and aside.abs() < 0.01
    expect game.city.ground.is_open(Point.near(mark))
    if along < 9.99 {
      expect not game.city.ground.is_open(Point.near(mark + heading))
    }

    run_ticks(edit game, 5)
  }
}

test "an empty cart that has come a long way reaches its next mark within 12 seconds" {
  set_time_limit(120s)
  (seed, last_key) = each((u32(9), Compass.west), (u32(7), Compass.south))
  var game = Game(seed, 1.6, false)
  for _ in 0..12 { _ = lead_and_wait(edit game, :east) }
  expect lead_and_wait(edit game, last_key) <= 12 * 60
  expect not game.night.cart.trail.any(stop => stop.has_lamp)
}
