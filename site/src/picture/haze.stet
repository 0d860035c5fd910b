// Draws the smoke. Each wisp is a soft puff in a texture of the smoke's thickness, which is then
// combed into curls and laid over the town.
import gpu
import graphics { Frame, RenderPass, Texture }
import shading {
  Quad, Rgba, Vec2, abs, exp, fract, gray, mix, noise, random, rgb, sin, smoothstep, transparent,
  vec2, white,
}
import ../rules/grid
import ../rules/mote { Mote }
import ../rules/night { Night }
import ../rules/smoke { wisp_ticks }
import ./shot { Shot }
import ./terrain { clearance_at }

// `age` runs from 0 to 1 over a wisp's life.
data Puff { place: Vec2, velocity: Vec2, age: F32, quirk: F32 }

// The texture's red is how thick the smoke is, and its green is how much of that is fresh.
pub type Haze { puffs: gpu.Buffer<Puff>, thickness: Texture }

pub fn Haze.new(edit frame: Frame, shot: Shot, map: Texture, night: Night) -> Haze {
  puffs = gpu.Buffer.of(night.smoke.wisps.map(wisp => Puff(wisp)))
  walls = draw_walls(edit frame, shot, map, night)
  thickness = frame.render_to_texture(walls.width, walls.height, transparent, (edit pass) => {
    pass.camera = shot.view
    pass.draw_quads(
      puffs,
      :add,
      puff => puff.quad(),
      (pixel, puff) => puff.thickness_at(pixel.uv, pixel.position_2d(), shot, walls),
    )
  })

  Haze { puffs, thickness }
}

// A puff is wider than its wisp, so it's cut off at the walls, or it would seem to pass through
// them.
fn draw_walls(edit frame: Frame, shot: Shot, map: Texture, night: Night) -> Texture {
  line = gpu.Buffer.of(night.walls.line.map(person => person.place()))
  frame.render_to_texture(
    frame.width.ceil_div(2),
    frame.height.ceil_div(2),
    transparent,
    (edit pass) => {
      pass.camera = shot.view
      pass.fill(pixel => gray(shot.cover(clearance_at(map, pixel.position_2d()))))
      pass.draw_quads(line, :replace, place => Quad.square(place, 0.5), (_, _) => white.opaque())
    },
  )
}

fn Puff.new(wisp: Mote) -> Puff {
  age = 1 - F32(wisp.life) / wisp_ticks
  Puff { place: wisp.at.place(), velocity: wisp.velocity, age, quirk: random(wisp.seed) }
}

// A puff swells as it ages, and is drawn out by its speed.
fn Puff.quad(self) -> Quad {
  radius = mix(0.6, 2 + @quirk * 1.2, smoothstep(0, 0.1, @age))
  Quad.stroke(@place - @velocity * 0.08 - 0.01, @place + @velocity * 0.02, radius)
}

fn Puff.thickness_at(self, uv: Vec2, place: Vec2, shot: Shot, walls: Texture) -> Rgba {
  var blocked: F32 = 0
  for k in 1..=4 {
    blocked = max(blocked, walls.sample(shot.uv(@place.mix(place, F32(k) / 4))).r)
  }

  softness = smoothstep(0.5, 0, (uv - 0.5).length())
  rgb(1, exp(-@age * 6), 0).with_alpha(softness * (1 - blocked) * smoothstep(1, 0.6, @age) * 0.3)
}

// The smoke carries the glow of the coals onto whatever is under it.
pub fn Haze.light_at(self, uv: Vec2) -> shading.Rgb {
  rgb(1, 0.55, 0.12) * (1 - exp(-@thickness.sample(uv).r)) * 0.7
}

pub fn Haze.draw(self, edit pass: RenderPass, shot: Shot) {
  pass.fill_with_alpha(
    :alpha,
    pixel => smoke_color(@thickness.sample(pixel.uv), pixel.position_2d(), shot),
  )
  pass.draw_quads(
    @puffs,
    :add,
    puff => Quad.square(puff.place, 0.1 + shot.pixel),
    (pixel, puff) => puff.pepper_at(pixel.position_2d(), shot),
  )
}

fn smoke_color(smoke: Rgba, place: Vec2, shot: Shot) -> Rgba {
  if smoke.r < 0.004 { return transparent }

  drift = vec2(0.21, -0.3) * shot.seconds
  swirl = vec2(noise(place * 0.17 + drift), noise(place * 0.17 + 9 - drift)) * 3
  billows = noise(place * 0.22 + swirl) * 0.75 + noise(place * 0.7 + swirl * 2) * 0.25
  curls = (1 - abs(billows * 2 - 1)).powi(5)

  // Thin smoke is little but its curls, and even the thickest shows the people inside it.
  density = smoke.r / (smoke.r + mix(1.9, 0.6, curls))
  body = density * (0.25 + billows * 0.45 + curls * 0.4)
  gold = rgb(0.9, 0.38, 0.06).mix(rgb(1.35, 0.78, 0.2), body)
  (gold * (0.85 + smoke.g / smoke.r * 0.6)).with_alpha(body)
}

// Each wisp shows its true place as a twinkling grain of pepper.
fn Puff.pepper_at(self, place: Vec2, shot: Shot) -> Rgba {
  twinkle = smoothstep(0, 1, sin(shot.seconds * 5 + @quirk * 90)) * smoothstep(1, 0.7, @age)
  color = if fract(@quirk * 17) < 0.5 { rgb(3, 0.25, 0.03) } else { rgb(3, 1.7, 0.4) }
  color.with_alpha(shot.cover((place - @place).length() - 0.08) * twinkle)
}

// The fan's gusts show as faint streaks.
pub fn draw_gusts(edit pass: RenderPass, shot: Shot, gusts: [Mote]) {
  streaks = gusts
    .filter(gust => gust.seed % 4 == 0)
    .map(gust => Puff { ..Puff(gust), age: 1 - grid.seconds(gust.life) / 4 })
  pass.draw_quads(
    gpu.Buffer.of(streaks),
    :add,
    streak => Quad.stroke(streak.place - streak.velocity * 0.12, streak.place, shot.pixel),
    (pixel, streak) => rgb(0.5, 0.6, 0.8)
      .with_alpha(smoothstep(0.5, 0, abs(pixel.uv.y - 0.5)) * pixel.uv.x * (1 - streak.age) * 0.5),
  )
}
