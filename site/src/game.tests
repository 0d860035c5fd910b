import shading { direction, vec2 }
import ./game_helpers {
  Compass, Screen, apply_all, game_on, game_with_a_line, hand_at, hand_at_the_tail, heading_of,
  laptop_stage, phone_stage, run_ticks, run_ticks_with_ledger,
}
import ./picture/guide
import ./rules/books { night_won }
import ./rules/grid { Point }
import ./rules/helpers { Ledger }
import ./rules/night { night_with_the_last_stick }
import ./rules/rush { night_with_guests }

fn is_marked_at(game: Game, place: Vec2) -> Bool {
  game.night.lantern.mark is some(mark) and (mark - place).length() < 0.1
}

test "a tap turns the skewers, even on the tail, and takes over from the apprentice" {
  var game = Game(1, 1.6, true)
  apply_all(edit game, [:press(vec2(0.1, 0.1)), :lift])
  apply_all(edit game, [:press(hand_at_the_tail(game)), :lift])
  expect game.night.grill.rows_ready(0) == 1
  expect game.night.air.gusts.is_empty() and not game.is_watching
}

test "any move takes over from the apprentice, and looking around doesn't" {
  var game = Game(1, 1.6, true)
  apply_all(edit game, [:zoom(2), :toggle_whole_town])
  expect game.is_watching
  game.apply(
    each(
      Input.turn_skewers,
      :fan(vec2(1, 0)),
      :lead(vec2(1, 0)),
      :bend(vec2(1, 0)),
      :toggle_serving,
    )
  )
  expect not game.is_watching

  // He only lifts a hold of his own, so the player's is lifted for him.
  game.apply(:toggle_apprentice)
  expect game.is_watching and game.night.is_serving
}

// He's holding service, and is in the middle of bending the line.
pub fn game_in_a_funnel() -> Game {
  var game = Game(1, 1.6, true)
  while not game.night.lantern.is_held { game.step() }
  game
}

test "a player who takes over in the middle of a funnel isn't left with his hold or his grip" {
  set_time_limit(120s)
  var game = game_in_a_funnel()
  expect not game.night.is_serving
  inputs: List<Input> = each(
    [Input.turn_skewers],
    [Input.toggle_serving],
    [Input.toggle_apprentice],
    [Input.press(vec2(0.05, 0.05)), :lift],
  )

  apply_all(edit game, inputs)
  run_ticks(edit game, 1)
  expect not game.is_watching and game.night.is_serving and not game.night.lantern.is_held

  // Nor does he take it up again where he left off.
  game.apply(:toggle_apprentice)
  run_ticks(edit game, 1)
  expect game.night.is_serving and not game.night.lantern.is_held
}

test "a night has had help just when the apprentice has made a move in it" {
  var game = Game(1, 1.6, false)
  run_ticks(edit game, 1)

  // He's between two thoughts.
  game.apply(:toggle_apprentice)
  run_ticks(edit game, 30)
  game.apply(:toggle_apprentice)
  run_ticks(edit game, 60)
  expect not game.had_help and not game.night.lantern.was_ever_pulled

  game.apply(:toggle_apprentice)
  run_ticks(edit game, 300)
  game.apply(:turn_skewers)
  run_ticks(edit game, 60)
  expect game.had_help and not game.is_watching
}

test "a pinch only zooms, and leaves the apprentice playing" {
  var game = Game(1, 1.6, true)
  apply_all(edit game, [:press(vec2(0.2, 0.3)), :cancel, :zoom(0.5), :lift, :lift])
  expect game.is_watching
}

type Touch = on_the_lantern | elsewhere | slide(u8, u8) | lift | second_finger | pinch | map

test "the apprentice leaves just when a touch has turned, fanned or dragged" (
  touches: List<Touch>,
) {
  set_time_limit(120s)
  var game = Game(1, 1.6, true)
  for touch in touches {
    game.apply(match touch {
      :on_the_lantern => :press(hand_at_the_tail(game))
      :elsewhere => :press(vec2(0.05, 0.05))
      :slide(x, y) => :move(vec2(F32(x), F32(y)) / 255)
      :lift => :lift
      :second_finger => :cancel
      :pinch => :zoom(1.2)
      :map => :toggle_whole_town
    })

    night = game.night
    has_moved = night.grill.rows_ready(0) < 3
      or not night.air.gusts.is_empty()
      or night.lantern.mark is not none
    expect game.is_watching == not has_moved
  }
}

test "the apprentice doesn't fan just ahead of the swipe that takes over from him" {
  var game = Game(1, 1.6, true)
  run_ticks(edit game, 30)
  game.apply(:press(vec2(0.1, 0.9)))
  run_ticks(edit game, 15)
  apply_all(edit game, [:move(vec2(0.1, 0.8)), :lift])
  expect game.night.air.fanned_at == 45 and game.night.air.fanned_toward == vec2(0, -1)
}

test "a swipe anywhere fans once from the grill, the way that it went on the screen" {
  var game = Game(1, 2, false)
  apply_all(edit game, [:press(vec2(0.1, 0.9)), :move(vec2(0.25, 0.5))])
  expect (game.night.air.fanned_toward - vec2(0.6, -0.8)).length() < 0.001
  expect game.night.air.gusts.all(gust => gust.at.distance_to(game.city.start) < 6)

  run_ticks(edit game, 30)
  apply_all(edit game, [:move(vec2(0.9, 0.1)), :lift])
  expect game.night.air.fanned_at == 0 and game.night.grill.rows_ready(30) == 3
}

test "a swipe from the grill fans, though the lantern is beside it" {
  var game = Game(1, 1.6, false)
  grill = hand_at(game, game.night.cart.shown_at)
  apply_all(edit game, [:turn_skewers, :press(grill), :move(grill + vec2(0.1, 0)), :lift])
  expect not game.night.air.gusts.is_empty() and game.night.lantern.mark is none
}

// Makes a stroke from a point of the window, and returns whether it fanned and whether it dragged.
fn stroke_from(take game: Game, hand: Vec2) -> (Bool, Bool) {
  apply_all(edit game, [:press(hand), :move(hand + 0.1), :lift])
  (not game.night.air.gusts.is_empty(), game.night.lantern.mark is not none)
}

test "the top of the lantern's ring can be grabbed on a phone that's zoomed in" {
  var game = Game(0, Screen.phone.aspect, false)
  game.apply(:zoom(3))
  run_ticks(edit game, 200)
  top = hand_at(game, guide.lantern_place(game.night) - vec2(0, 0.8))
  expect stroke_from(game, top) == (false, true)
}

test "on any screen, a stroke from the lantern's ring drags it, and one from the grill fans" (
  seed: u32,
  screen: Screen,
  zoom: u8,
  angle: u8,
) {
  set_time_limit(120s)
  var game = Game(seed, screen.aspect, false)
  game.apply(:zoom(F32(zoom) / 32))
  run_ticks(edit game, 200)

  // The ring is at its widest, which is the same on the screen at any zoom.
  size = game.camera.view().size
  ring = min(size.x * 1.6, size.y) / 800 * 19
  lantern = guide.lantern_place(game.night)
  expect stroke_from(game, hand_at(game, lantern + direction(F32(angle)) * ring)) == (false, true)

  // From further out, the ring covers the cart.
  if zoom >= 32 {
    coals = hand_at(game, game.night.cart.shown_at - vec2(0, 1.2))
    expect stroke_from(game, coals) == (true, false)
  }
}

test "a key that's held down fans no more than five times a second" {
  var game = Game(1, 2, false)
  for _ in 0..60 {
    game.apply(:fan(vec2(1, 0)))
    game.step()
  }

  expect game.night.air.fanned_at == 48
}

test "dragging the tail bends the line, and doesn't fan" {
  var game = game_with_a_line()
  hand = game.city.start.place() + vec2(6, -5)
  expect (game.night.tail().place() - hand).length() > 10

  game.apply(:press(hand_at_the_tail(game)))
  for _ in 0..200 {
    game.apply(:move(hand_at(game, hand)))
    game.step()
  }

  game.apply(:lift)
  expect (game.night.tail().place() - hand).length() < 1.5
  expect game.night.air.gusts.is_empty() and not game.night.lantern.is_held
}

test "a canceled drag lets go of the tail, and a canceled tap or swipe does nothing" {
  var game = Game(1, 1.6, false)
  apply_all(edit game, [:press(hand_at_the_tail(game)), :move(vec2(0.7, 0.5))])
  run_ticks(edit game, 1)
  expect game.night.lantern.is_held
  mark = game.night.lantern.mark

  apply_all(edit game, [:cancel, :move(vec2(0.2, 0.5))])
  run_ticks(edit game, 1)
  expect not game.night.lantern.is_held and game.night.lantern.mark == mark

  apply_all(edit game, [:lift, :press(vec2(0.1, 0.1)), :cancel, :lift])
  apply_all(edit game, [:press(vec2(0.1, 0.1)), :move(vec2(0.2, 0.1)), :cancel, :lift])
  expect game.night.grill.rows_ready(2) == 3 and game.night.air.gusts.is_empty()
}

test "a flick of the lantern that's over within a frame still leads the line" {
  var game = Game(1, 1.6, false)
  tail = game.night.tail().place()
  apply_all(edit game, [
    :press(hand_at(game, tail)),
    :move(hand_at(game, tail + vec2(12, 0))),
    each(Input.lift, :cancel),
  ])
  expect is_marked_at(game, tail + vec2(12, 0))
}

// The hand goes to a place in the first street, and rests there for some ticks, or for none.
data Waypoint { ahead: u8, aside: u8, rest: u8 }

test "a drag marks where the hand was last, however its moves fall between the ticks" (
  earlier: List<Waypoint>,
  last: Waypoint,
  is_lifted: Bool,
) {
  set_time_limit(120s)
  var game = Game(1, 1.6, false)
  tail = game.night.tail().place()
  game.apply(:press(hand_at(game, tail)))
  var hand = tail
  for waypoint in earlier + [last] {
    hand = tail + vec2(F32(5 + waypoint.ahead % 10), F32(waypoint.aside % 7) - 3)
    game.apply(:move(hand_at(game, hand)))
    run_ticks(edit game, waypoint.rest % 3)
  }

  game.apply(if is_lifted { :lift } else { :cancel })
  expect is_marked_at(game, hand) and not game.night.lantern.is_held
}

test "leading the line into a wall leaves its mark as far up the street as it was" {
  var game = Game(1, 1.6, false)
  for _ in 0..6 { game.apply(:lead(vec2(1, 0))) }
  before = game.night.lantern.mark else panic("no mark")
  expect before.x > game.night.tail().place().x + 55
  game.apply(:lead(vec2(0, 1)))
  expect game.night.lantern.mark is some(mark) and (mark.x - before.x).abs() < 0.1
}

test "a key moves the mark straight on for ten meters, unless something is in the way" (
  seed: u32,
  presses: List<Compass>,
) {
  set_time_limit(120s)
  var game = Game(seed, 1.6, false)
  for compass in presses {
    from = game.night.lantern.mark else game.night.tail().place()
    heading = heading_of(compass)
    game.apply(:lead(heading))
    mark = game.night.lantern.mark else panic("no mark")
    (along, aside) = ((mark - from).dot(heading), (mark - from).cross(heading))
    expect -0.01 < along < 10.01 and aside.abs() < 0.01
    expect game.city.ground.is_open(Point.near(mark))
    if along < 9.99 {
      expect not game.city.ground.is_open(Point.near(mark + heading))
    }

    run_ticks(edit game, 5)
  }
}

// Presses a key, and returns how many ticks pass before its mark has gone.
fn lead_and_wait(edit game: Game, compass: Compass) -> Int {
  start = game.night.now
  game.apply(:lead(heading_of(compass)))
  while game.night.lantern.mark is not none and game.night.outcome() is none { game.step() }
  game.night.now - start
}

test "an empty cart that has come a long way reaches its next mark within 12 seconds" {
  set_time_limit(120s)
  (seed, last_key) = each((u32(9), Compass.west), (u32(7), Compass.south))
  var game = Game(seed, 1.6, false)
  for _ in 0..12 { _ = lead_and_wait(edit game, :east) }
  expect lead_and_wait(edit game, last_key) <= 12 * 60
  expect not game.night.cart.trail.any(stop => stop.has_lamp)
}

// How many times larger things look once the camera has settled, in hundredths.
fn magnified(factors: [F32]) -> Int? {
  var game = Game(1, 1.6, false)
  run_ticks(edit game, 400)
  height = game.camera.height
  for factor in factors { game.apply(:zoom(factor)) }
  run_ticks(edit game, 400)
  (height / game.camera.height * 100).round().to_int()
}

test "zooms multiply, and turn back at once from either limit" {
  expect magnified([1.5, 1.5]) == 225
  expect magnified([100]) == 300 and magnified([100, 0.5]) == 150
  expect magnified([0]) == 40 and magnified([0, 2]) == 80
}

type Whim = turn | fan(u8) | drag(u8, u8) | lead(u8) | bend(u8) | hold | hand_over
type Whims = List<Whim> where it.size <= 24

test "whatever the player does, the line stays tight and everyone is accounted for" (
  seed: u32,
  whims: Whims,
) {
  set_time_limit(120s)
  var game = Game(seed, 1.6, true), ledger = Ledger()
  run_ticks_with_ledger(edit game, edit ledger, 400)
  for whim in whims {
    apply_all(edit game, inputs_for(whim, game))
    run_ticks_with_ledger(edit game, edit ledger, 40)
    game.apply(:lift)

    night = game.night
    ledger.call_the_roll(night)
    expect night.crowd.has_smelled.count(has => has)
      == night.followers.size + night.line.stall.joined
    expect night.line.places.all(place => game.city.ground.is_open(place))
    expect game.city.ground.is_open(night.cart.grill())
  }
}

fn inputs_for(whim: Whim, game: Game) -> List<Input> {
  match whim {
    :turn => [:turn_skewers]
    :fan(angle) => [:fan(direction(F32(angle)))]
    :drag(x, y) => [:press(hand_at_the_tail(game)), :move(vec2(F32(x), F32(y)) / 128 - 0.5)]
    :lead(angle) => [:lead(direction(F32(angle)))]
    :bend(angle) => [:bend(direction(F32(angle)))]
    :hold => [:toggle_serving]
    :hand_over => [:toggle_apprentice]
  }
}

pub fn game_with_the_last_stick(meters_short: F32) -> Game {
  Game { ..Game(1, 1.6, false), night: night_with_the_last_stick(meters_short) }
}

pub fn game_won(gave_up: Size) -> Game { Game { ..Game(7, 1.6, false), night: night_won(gave_up) } }

// The wedding's order is the first. It stands at `count`, and its guests are all the line.
pub fn game_with_guests(count: Size, in_line: Size, is_watching: Bool = false) -> Game {
  Game { ..Game(1, 1.6, is_watching), night: night_with_guests(count, in_line) }
}

test "a rush takes over from the apprentice, and isn't his help" {
  var game = game_with_guests(100, 60, is_watching: true)
  game.apply(:rush(1))
  expect not game.is_watching
  run_ticks(edit game, 20 * 60)
  expect game.night.books.entries[0].count == 150 and not game.had_help
}

test "the key of an order that can't be rushed leaves him playing" {
  (guests, number) = each((49, 1), (60, 2), (60, 3))
  var game = game_with_guests(100, guests, is_watching: true)
  game.apply(:rush(number))
  expect game.is_watching and game.night.rush == :unused
}

test "a rush goes on through every move but a hold" {
  var game = game_with_guests(0, 150)
  apply_all(edit game, [:toggle_serving, :rush(1)])
  input = each(Input.turn_skewers, :bend(vec2(0, 1)), :rush(1), :toggle_apprentice, :toggle_serving)
  for _ in 0..2 {
    run_ticks(edit game, 50)
    game.apply(input)
  }

  run_ticks(edit game, 50)
  expect (game.night.books.entries[0].count == 150) == (input != :toggle_serving)
  expect game.night.rush == :spent
}

test "left alone, the apprentice never rushes, and wins city 5 with what he always has" {
  set_time_limit(5m)
  var game = Game(5, 1.6, true), could_have = false
  while game.night.outcome() is none {
    game.step()
    if [0, 1, 2].any(order => game.night.can_rush(order)) { could_have = true }
  }

  expect could_have and game.night.rush == :unused
  expect game.night.outcome() == :crossed and game.night.books.takings().total() == 1_694_800
}

// The ledger checks every tick.
test "in a real night, a rush fills its order in turn, and he can then go on and win" {
  set_time_limit(5m)
  var game = Game(6, 1.6, true), ledger = Ledger()
  order = each(0, 1, 2)
  while not game.night.can_rush(order) {
    expect game.night.outcome() is none
    run_ticks_with_ledger(edit game, edit ledger, 1)
  }

  apply_all(edit game, [:rush(order + 1), :toggle_apprentice])
  run_ticks_with_ledger(edit game, edit ledger, 20 * 60)
  expect game.night.books.entries[order].count == 150 and game.night.rush == :spent
  while game.night.outcome() is none { run_ticks_with_ledger(edit game, edit ledger, 1) }
  expect game.night.outcome() == :crossed
}

test "the camera keeps the cart on the stage all through a rush, even zoomed in or in a drag" {
  set_time_limit(120s)
  var game = game_with_guests(0, 150)
  game.resize(each(Screen.phone, :laptop).aspect)
  game.stage = Stage { from: vec2(0.02, 0.3), to: vec2(0.76, 0.85), window: vec2(960, 600) }
  apply_all(edit game, [:toggle_serving, each(Input.zoom(1), :zoom(3), :toggle_whole_town)])
  run_ticks(edit game, 200)

  // The camera hardly moves by itself while a hand has the tail.
  if each(false, true) {
    tail = hand_at(game, guide.lantern_place(game.night))
    apply_all(edit game, [:press(tail), :move(tail + 0.1)])
    expect game.night.lantern.is_held
  }

  game.apply(:rush(1))
  for _ in 0..150 {
    expect game.night.is_rushing()
    game.step()
    expect game.stage.inset(0.04).has(game.camera.uv_of(game.night.cart.shown_at))
  }
}

// The key repeats 30 times a second, and has hold of the tail for a moment after it's let go.
fn bend_in_sight(take game: Game, compass: Compass, seconds: Int) -> Game {
  for tick in 0..seconds * 60 + bend_ticks {
    if tick % 2 == 0 and tick <= seconds * 60 { game.apply(:bend(heading_of(compass))) }
    game.step()
    for end in [game.night.cart.shown_at, guide.lantern_place(game.night)] {
      expect game.stage.inset(0.04).has(game.camera.uv_of(end))
    }
  }

  game
}

test "the lantern stays in sight while Shift+D is kept down in city 4" {
  set_time_limit(120s)
  var game = game_on(laptop_stage, 4, true)
  run_ticks(edit game, 60 * 60)
  _ = bend_in_sight(game, :east, 3)
}

test "any bend key keeps the cart and the lantern in sight, in Musa's first minute in ten cities" {
  set_time_limit(10m)
  var game = game_on(each(laptop_stage, phone_stage), u32(each(1..=10)), true)
  for _ in 0..3 {
    run_ticks(edit game, 20 * 60)
    for compass in Compass.all { _ = bend_in_sight(game, compass, 5) }
  }
}

type Glance = straight_on | further_out | whole_town
type Bends = List<(Glance, Compass, u8)> where it.size <= 6

test "any run of bend keys keeps them in sight, unless the player has zoomed in" (
  seed: u32,
  is_phone: Bool,
  bends: Bends,
) {
  set_time_limit(5m)
  var game = game_on(if is_phone { phone_stage } else { laptop_stage }, seed, true)
  run_ticks(edit game, 8 * 60)
  for (glance, compass, seconds) in bends {
    if glance == :further_out { game.apply(:zoom(0.8)) }
    if glance == :whole_town { game.apply(:toggle_whole_town) }
    game = bend_in_sight(game, compass, seconds % 4)
  }
}
