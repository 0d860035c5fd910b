// How the air moves: a breeze that veers through the night, and gusts from the fan.
import math { tau }
import shading { Vec2, direction, mix, noise, random, sin, vec2 }
import ./grid { Point, Step, cell_count, ticks_per_second }
import ./mote { Mote }
import ./walls { Walls }

// The air is still for this many cells behind a building or the line.
const shelter_length = 7

const motes_per_gust = 120
const gust_ticks = 4 * ticks_per_second
const ticks_between_gusts = 12
const draft_ticks = 90

// A gust starts up to this many half cells behind the grill.
const run_up_steps = 11

// A gust leaves a draft in each cell that it crosses, which dies down by the tick `until`.
type Draft { velocity: Vec2, until: Int }

// `breeze` is in cells a second.
pub type Air {
  pub readonly breeze: Vec2,
  pub readonly gusts: List<Mote> = [],
  pub readonly fanned_at: Int = -gust_ticks,
  pub readonly fanned_toward: Vec2 = vec2(1, 0),
  drafts: List<Draft>,
  seed: Int,
  now: Int = 0,
}

pub fn Air.new(seed: Int) -> Air {
  calm = Draft { velocity: Vec2.zero(), until: 0 }
  Air { breeze: breeze_at(seed, 0), drafts: List.filled(cell_count, calm), seed }
}

fn breeze_at(seed: Int, tick: Int) -> Vec2 {
  moment = vec2(grid.seconds(tick) / 70, random(seed) * 100)
  direction((noise(moment) - 0.5) * tau) * mix(1.5, 4.5, noise(moment * 3))
}

// Sends a gust from the grill. It starts a little way behind, so that it catches the whole cloud.
// `strength` runs from 0 to 1.
pub fn Air.fan(edit self, walls: Walls, grill: Point, heading: Vec2, strength: F32) {
  if @now < @fanned_at + ticks_between_gusts { return }
  (@fanned_at, @fanned_toward) = (@now, heading)
  for k in 0..motes_per_gust {
    seed = (@now * motes_per_gust + k) * 3
    backward = heading.rotate(direction(mix(0.22, 0.78, random(seed)) * tau))
    speed = mix(11, 29, strength) * mix(0.7, 1, random(seed + 1))
    velocity = heading.rotate(direction((random(seed + 2) - 0.5) * 0.36)) * speed
    @gusts.push(Mote(run_up(walls, grill, backward), velocity, gust_ticks, seed))
  }
}

// Goes back from the grill as air would, so that a gust starts on the grill's side of every wall.
// A grill that the line is standing on has no side, and the gust starts all round it.
fn run_up(walls: Walls, grill: Point, backward: Vec2) -> Point {
  step = Step.along(backward / 2)
  var at = grill
  for _ in 0..run_up_steps {
    at = if walls.is_clear(at) { walls.slide(at, step) } else { walls.ground.walk(at, step) }
  }

  at
}

pub fn Air.step(edit self, walls: Walls) {
  @now += 1
  @breeze = breeze_at(@seed, @now)
  for edit gust in @gusts {
    if (gust.seed + @now) % 3 == 0 { gust.swerve(walls) }
    gust.drift(walls)
    gust.velocity *= 0.9988
    @drafts[gust.at.cell()] = Draft { velocity: gust.velocity, until: @now + draft_ticks }
  }

  @gusts.retain(gust => gust.life > 0)
}

// The breeze that's felt at a place.
pub fn Air.breeze_felt(self, walls: Walls, place: Vec2) -> Vec2 {
  upwind = -@breeze.normalize_or_zero()
  for distance in 1..=shelter_length {
    if not walls.is_clear(Point.near(place + upwind * F32(distance))) { return Vec2.zero() }
  }

  @breeze
}

// Brings a mote's velocity nearer to the air's. A draft grips it much harder than the breeze does.
// Each wanders and lags in its own way, which draws a cloud out into a plume.
pub fn Air.carry(self, walls: Walls, edit mote: Mote, seconds: F32) {
  (place, quirk) = (mote.at.place(), random(mote.seed))
  wander = direction(quirk * 900 + grid.seconds(mote.life) * (quirk - 0.5) * 2) * 2.6
  curl = eddies(place, grid.seconds(@now)) + wander
  mote.velocity = mote.velocity.mix(@breeze_felt(walls, place) + curl, seconds * 0.5)

  draft = @drafts[mote.at.cell()]
  if draft.until > @now {
    freshness = F32(draft.until - @now) / draft_ticks
    carried = draft.velocity * mix(0.65, 1.05, quirk) + curl
    mote.velocity = mote.velocity.mix(carried, seconds * freshness * 7)
  }
}

// Each of these waves blows along its own crests, so together they curl the smoke
// without bunching it up.
fn eddies(place: Vec2, time: F32) -> Vec2 {
  vec2(0.9, -1.2) * sin(place.dot(vec2(0.32, 0.24)) + time * 0.7)
    + vec2(1.2, 0.7) * sin(place.dot(vec2(-0.28, 0.48)) - time * 0.9)
    + vec2(0.1, 0.8) * sin(place.dot(vec2(0.96, -0.12)) + time * 1.3)
}
