// What the tests of a Game share. rules/helpers.tests has the same for a Night.
import shading { Vec2, vec2 }
import ./game { Game, Input }
import ./picture/stage { Stage }
import ./rules/helpers { Ledger, gaps }

pub table Screen | aspect: F32 {
  phone          | 0.46
  square         | 1
  laptop         | 1.6
  wide           | 3.5
}

pub table Compass | x: F32 | y: F32 {
  north           | 0      | -1
  west            | -1     | 0
  south           | 0      | 1
  east            | 1      | 0
}

pub fn heading_of(compass: Compass) -> Vec2 { vec2(compass.x, compass.y) }

// These are about what the panels leave.
pub const laptop_stage = Stage(vec2(10, 76), vec2(726, 414), vec2(960, 600))
pub const phone_stage = Stage(vec2(6, 236), vec2(378, 422), vec2(390, 780))

pub fn game_on(stage: Stage, seed: u32, is_watching: Bool) -> Game {
  var game = Game(seed, stage.window.x / stage.window.y, is_watching)
  game.framing.stage = stage
  game
}

pub fn apply_all(edit game: Game, inputs: [Input]) {
  for input in inputs { game.apply(input) }
}

// The line has to be tight after every tick.
pub fn run_ticks(edit game: Game, ticks: Int) {
  for _ in 0..ticks {
    game.step()
    expect gaps(game.night.cart.counter(), game.night.line.places) == []
  }
}

pub fn run_ticks_with_ledger(edit game: Game, edit ledger: Ledger, ticks: Int) {
  for _ in 0..ticks {
    game.step()
    ledger.follow(game.night)
  }
}

// The quickest way to get a line, which then stays where it is.
pub const hold_tap_and_fan: List<Input> = [:toggle_serving, :turn_skewers, :fan(vec2(1, 0))]

// The line is held, and everyone who smelled the smoke has joined it.
pub fn game_with_a_line() -> Game {
  var game = Game(1, 1.6, false)
  apply_all(edit game, hold_tap_and_fan)
  run_ticks(edit game, 25 * 60)
  game
}

// The point of the window that shows this place.
pub fn hand_at(game: Game, place: Vec2) -> Vec2 { game.framing.camera.uv_of(place) }

pub fn hand_at_the_tail(game: Game) -> Vec2 { hand_at(game, game.night.tail().place()) }
