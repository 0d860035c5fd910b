import ./game { Game, Input, game_with_guests }
import ./game_helpers {
  Compass, Screen, apply_all, game_on, hand_at, heading_of, laptop_stage, phone_stage, run_ticks,
}

type Glance = straight_on | further_out | whole_town
type Bends = List<(Glance, Compass, u8)> where it.size <= 6

// How many times larger things look once the camera has settled, in hundredths.
fn magnified(factors: [F32]) -> Int? {
  var game = Game(1, 1.6, false)
  run_ticks(edit game, 400)
  height = game.framing.camera.height
  for factor in factors { game.apply(:zoom(factor)) }
  run_ticks(edit game, 400)
  (height / game.framing.camera.height * 100).round().to_int()
}

// The key repeats 30 times a second, and has hold of the tail for 30 ticks after it's let go.
fn keep_bend_key_down(edit game: Game, compass: Compass, seconds: Int, after_each_tick: fn(Game)) {
  for tick in 0..seconds * 60 + 30 {
    if tick % 2 == 0 and tick <= seconds * 60 { game.apply(:bend(heading_of(compass))) }
    game.step()
    after_each_tick(game)
  }
}

fn is_in_sight(game: Game, place: Vec2) -> Bool {
  game.framing.stage.inset(0.04).has(game.framing.camera.uv_of(place))
}

fn bend_in_sight(take game: Game, compass: Compass, seconds: Int) -> Game {
  keep_bend_key_down(edit game, compass, seconds, bent => {
    expect is_in_sight(bent, bent.night.cart.shown_at)
    expect is_in_sight(bent, lantern_place(bent.night))
  })

  game
}

test "zooms multiply, and turn back at once from either limit" {
  expect magnified([1.5, 1.5]) == 225
  expect magnified([100]) == 300 and magnified([100, 0.5]) == 150
  expect magnified([0]) == 40 and magnified([0, 2]) == 80
}

test "the camera keeps the cart on the stage all through a rush, even zoomed in or in a drag" {
  set_time_limit(120s)
  var game = game_with_guests(0, 150)
  game.framing.resize(each(Screen.phone, :laptop).aspect)
  game.framing.stage = Stage { from: vec2(0.02, 0.3), to: vec2(0.76, 0.85), window: vec2(960, 600) }
  apply_all(edit game, [:toggle_serving, each(Input.zoom(1), :zoom(3), :toggle_whole_town)])
  run_ticks(edit game, 200)

  // The camera hardly moves by itself while a hand has the tail.
  if each(false, true) {
    tail = hand_at(game, lantern_place(game.night))
    apply_all(edit game, [:press(tail), :move(tail + 0.1)])
    expect game.night.lantern.is_held
  }

  game.apply(:rush(0))
  for _ in 0..150 {
    expect game.night.is_rushing()
    game.step()
    expect is_in_sight(game, game.night.cart.shown_at)
  }
}

test "the lantern stays in sight while Shift+D is kept down in city 4" {
  set_time_limit(120s)
  var game = game_on(laptop_stage, 4, true)
  run_ticks(edit game, 60 * 60)
  _ = bend_in_sight(game, :east, 3)
}

test "zoomed in, the camera keeps the cart through Shift+D, and doesn't pull back for the lantern" {
  set_time_limit(120s)
  var game = game_on(laptop_stage, 4, true)
  for _ in 0..5 { game.apply(:zoom(1.25)) }
  run_ticks(edit game, 60 * 60)
  window = Stage.whole(laptop_stage.window)
  keep_bend_key_down(edit game, :east, 3, bent => {
    expect is_in_sight(bent, bent.night.cart.shown_at)
    expect not window.has(bent.framing.camera.uv_of(lantern_place(bent.night)))
  })
}

test "any bend key keeps the cart and the lantern in sight, in Musa's first minute in ten cities" {
  set_time_limit(10m)
  var game = game_on(each(laptop_stage, phone_stage), u32(each(1..=10)), true)
  for _ in 0..3 {
    run_ticks(edit game, 20 * 60)
    for compass in Compass.all { _ = bend_in_sight(game, compass, 5) }
  }
}

test "any run of bend keys keeps the cart and the lantern in sight, unless zoomed in" (
  seed: u32,
  is_phone: Bool,
  bends: Bends,
) {
  set_time_limit(5m)
  var game = game_on(if is_phone { phone_stage } else { laptop_stage }, seed, true)
  run_ticks(edit game, 8 * 60)
  for (glance, compass, seconds) in bends {
    if glance == :further_out { game.apply(:zoom(0.8)) }
    if glance == :whole_town { game.apply(:toggle_whole_town) }
    game = bend_in_sight(game, compass, seconds % 4)
  }
}
