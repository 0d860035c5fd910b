import shading { direction }
import ./game { Game, Input }
import ./game_helpers { Screen, apply_all, game_with_a_line, hand_at, hand_at_the_tail, run_ticks }

// The hand goes to a place in the first street, and rests there for some ticks, or for none.
data Waypoint { ahead: u8, aside: u8, rest: u8 }

fn is_marked_at(game: Game, place: Vec2) -> Bool {
  game.night.lantern.mark is some(mark) and (mark - place).length() < 0.1
}

// Makes a stroke from a point of the window, and returns whether it fanned and whether it dragged.
fn stroke_from(take game: Game, hand: Vec2) -> (Bool, Bool) {
  apply_all(edit game, [:press(hand), :move(hand + 0.1), :lift])
  (not game.night.air.gusts.is_empty(), game.night.lantern.mark is not none)
}

test "a tap turns the skewers, even on the tail, and takes over from the apprentice" {
  var game = Game(1, 1.6, true)
  apply_all(edit game, [:press(vec2(0.1, 0.1)), :lift])
  apply_all(edit game, [:press(hand_at_the_tail(game)), :lift])
  expect game.night.grill.rows_ready(0) == 1
  expect game.night.air.gusts.is_empty() and not game.is_watching
}

test "a swipe anywhere fans once from the grill, the way that it went on the screen" {
  var game = Game(1, 2, false)
  apply_all(edit game, [:press(vec2(0.1, 0.9)), :move(vec2(0.25, 0.5))])
  expect (game.night.air.fanned_toward - vec2(0.6, -0.8)).length() < 0.001
  expect game.night.air.gusts.all(gust => gust.at.distance_to(game.city.start) < 6)

  run_ticks(edit game, 30)
  apply_all(edit game, [:move(vec2(0.9, 0.1)), :lift])
  expect game.night.air.fanned_at == 0 and game.night.grill.rows_ready(30) == 3
}

test "a swipe from the grill fans, though the lantern is beside it" {
  var game = Game(1, 1.6, false)
  grill = hand_at(game, game.night.cart.shown_at)
  apply_all(edit game, [:turn_skewers, :press(grill), :move(grill + vec2(0.1, 0)), :lift])
  expect not game.night.air.gusts.is_empty() and game.night.lantern.mark is none
}

test "the top of the lantern's ring can be grabbed on a phone that's zoomed in" {
  var game = Game(0, Screen.phone.aspect, false)
  game.apply(:zoom(3))
  run_ticks(edit game, 200)
  top = hand_at(game, lantern_place(game.night) - vec2(0, 0.8))
  expect stroke_from(game, top) == (false, true)
}

test "on any screen, a stroke from the lantern's ring drags it, and one from the grill fans" (
  seed: u32,
  screen: Screen,
  zoom: u8,
  angle: u8,
) {
  set_time_limit(120s)
  var game = Game(seed, screen.aspect, false)
  game.apply(:zoom(F32(zoom) / 32))
  run_ticks(edit game, 200)

  // The ring is at its widest, which is the same on the screen at any zoom.
  size = game.framing.camera.view().size
  ring = min(size.x * 1.6, size.y) / 800 * 19
  lantern = lantern_place(game.night)
  expect stroke_from(game, hand_at(game, lantern + direction(F32(angle)) * ring)) == (false, true)

  // From further out, the ring covers the cart.
  if zoom >= 32 {
    coals = hand_at(game, game.night.cart.shown_at - vec2(0, 1.2))
    expect stroke_from(game, coals) == (true, false)
  }
}

test "dragging the tail bends the line, and doesn't fan" {
  var game = game_with_a_line()
  hand = game.city.start.place() + vec2(6, -5)
  expect (game.night.tail().place() - hand).length() > 10

  game.apply(:press(hand_at_the_tail(game)))
  for _ in 0..200 {
    game.apply(:move(hand_at(game, hand)))
    game.step()
  }

  game.apply(:lift)
  expect (game.night.tail().place() - hand).length() < 1.5
  expect game.night.air.gusts.is_empty() and not game.night.lantern.is_held
}

test "a canceled drag lets go of the tail, and a canceled tap or swipe does nothing" {
  var game = Game(1, 1.6, false)
  apply_all(edit game, [:press(hand_at_the_tail(game)), :move(vec2(0.7, 0.5))])
  run_ticks(edit game, 1)
  expect game.night.lantern.is_held
  mark = game.night.lantern.mark

  apply_all(edit game, [:cancel, :move(vec2(0.2, 0.5))])
  run_ticks(edit game, 1)
  expect not game.night.lantern.is_held and game.night.lantern.mark == mark

  apply_all(edit game, [:lift, :press(vec2(0.1, 0.1)), :cancel, :lift])
  apply_all(edit game, [:press(vec2(0.1, 0.1)), :move(vec2(0.2, 0.1)), :cancel, :lift])
  expect game.night.grill.rows_ready(2) == 3 and game.night.air.gusts.is_empty()
}

test "a flick of the lantern that's over within a frame still leads the line" {
  var game = Game(1, 1.6, false)
  tail = game.night.tail().place()
  apply_all(edit game, [
    :press(hand_at(game, tail)),
    :move(hand_at(game, tail + vec2(12, 0))),
    each(Input.lift, :cancel),
  ])
  expect is_marked_at(game, tail + vec2(12, 0))
}

test "a drag marks where the hand was last, however its moves fall between the ticks" (
  earlier: List<Waypoint>,
  last: Waypoint,
  is_lifted: Bool,
) {
  set_time_limit(120s)
  var game = Game(1, 1.6, false)
  tail = game.night.tail().place()
  game.apply(:press(hand_at(game, tail)))
  var hand = tail
  for waypoint in earlier + [last] {
    hand = tail + vec2(F32(5 + waypoint.ahead % 10), F32(waypoint.aside % 7) - 3)
    game.apply(:move(hand_at(game, hand)))
    run_ticks(edit game, waypoint.rest % 3)
  }

  game.apply(if is_lifted { :lift } else { :cancel })
  expect is_marked_at(game, hand) and not game.night.lantern.is_held
}
