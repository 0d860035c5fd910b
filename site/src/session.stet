// The page's state. It steps the game 60 times a second, and draws it on each frame.
import browser
import gpu
import graphics
import page
import router
import shading { vec2 }
import widgets/toasts
import ./bearings { Progress, Sign }
import ./best_keeper
import ./game { Game, Input }
import ./news
import ./picture/scene { Scene }
import ./picture/stage { Stage }
import ./rules/grid { ticks_per_second }
import ./status { Status }
import ./town/plan { Plan }

const tick_ms = 1000.0 / F64(ticks_per_second)
const most_ticks_per_frame = 15.0
const ticks_between_maps = 20

var screen: HTMLCanvasElement? = none
pub var has_gpu: Bool? = none

// The scene has to be made again for a new city or a new GPU.
var is_scene_stale = true

// What the player has done since the last frame.
var inputs: List<Input> = []

pub var status: Status? = none
pub var signs: List<Sign> = []
pub var plan: Plan? = none
pub var progress: Progress? = none
pub var shows_welcome = true
pub var is_paused = false

// The address names the city, as in "?city=7". A new game starts when it or `attempt` changes.
live seed: u32 = u32.of(router.query("city")?.to_int() else 1) else 1
var attempt = 0
var starts_watching = true

pub live standing = best_keeper.standing_in(@seed)

pub fn send(input: Input) {
  @inputs.push(input)
  close_welcome()
}

pub fn close_welcome() { @shows_welcome = false }

pub fn pause(is_on: Bool) { @is_paused = is_on }

pub fn light_the_coals() {
  (@starts_watching, @shows_welcome, @is_paused) = (false, false, false)
  @attempt += 1
}

pub fn next_city() {
  (@starts_watching, @is_paused) = (@status?.is_watching == true, false)
  router.replace("?city={@seed +% 1}")
}

// Left to himself, the apprentice works his way from city to city.
task tour {
  run while @status is some(Status { is_watching: true, outcome: some(_), .. }) and not @is_paused

  await sleep(20s)
  next_city()
}

pub fn show_on(canvas: HTMLCanvasElement) { @screen = canvas }

// A browser may take its GPU away, as after a long sleep, and then have none for a while.
task find_gpu {
  loop {
    @has_gpu = await gpu.start()
    if @has_gpu == true {
      await gpu.lost()
      (@has_gpu, @is_scene_stale) = (none, true)
    }

    await sleep(2s)
  }
}

task play {
  run while @screen is some(canvas)
  restart on @seed, @attempt

  (@is_scene_stale, @inputs) = (true, [])
  best_keeper.begin_night()
  var game = Game(@seed, fit_to_window(canvas), @starts_watching)
  @plan = game.city.plan
  var scene: Scene? = none, is_night_recorded = false
  var last_frame = await Window.next_frame(), unspent = tick_ms / 4
  loop {
    now = await Window.next_frame()

    // A hidden tab gets no frames, so the gap is limited. The night waits while there's no GPU.
    elapsed = min(now - replace(edit last_frame, now), most_ticks_per_frame * tick_ms)
    if @has_gpu != true { continue }

    game.framing.resize(fit_to_window(canvas))
    if measure_stage() is some(stage) { game.framing.stage = stage }
    for input in replace(edit @inputs, []) { game.apply(input) }
    if not @is_paused { unspent += elapsed }
    while unspent >= tick_ms {
      if game.night.now % ticks_between_maps == 0 { @progress = Progress(game) }
      game.step()
      unspent -= tick_ms
    }

    if not is_night_recorded and game.night.outcome() is some(outcome) {
      takings = game.night.books.takings().total()
      best_keeper.record_night(game.city.seed, takings, outcome, game.had_help)
      is_night_recorded = true
    }

    report(game)
    if replace(edit @is_scene_stale, false) { scene = Scene(game.city) }
    if scene is some(ready) { ready.draw(canvas, game.night, game.framing.camera) }
  }
}

fn report(game: Game) {
  latest = Status(game)
  if @status is some(before) {
    for item in news.between(before, latest) { toasts.show(item) }
  }

  (@status, @signs) = (latest, bearings.signs(game))
}

// Returns the canvas's width over its height.
fn fit_to_window(canvas: HTMLCanvasElement) -> F32 {
  graphics.resize_to_display(canvas, most_pixels: 3_000_000)
  F32(max(canvas.width, 1)) / F32(max(canvas.height, 1))
}

// The style sheet says where the panels go, and leaves this element between them.
fn measure_stage() -> Stage? {
  (box, all) = (try page.rect(".stage"), try page.rect("canvas"))
  Stage(
    vec2(F32(box.x), F32(box.y)),
    vec2(F32(box.width), F32(box.height)),
    vec2(F32(all.width), F32(all.height)),
  )
}
