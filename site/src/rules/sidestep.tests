// People in line step clear of the grill, so that no cloud has long to wait.
import math { tau }
import shading { direction }
import ./grid { ticks_per_second }
import ./helpers { run_seconds, step_with_no_gap }
import ./night { Night, join_at, night_on, send_everyone_home, serve_between_ticks }

const coals: Vec2 = vec2(100.5, 100.5)

// A place that's up to `reach` meters from the grill each way.
data Offset { x: u8, y: u8 }

fn Offset.within(self, reach: F32) -> Vec2 { (vec2(F32(@x), F32(@y)) / 127.5 - 1) * reach }

type Tangle = List<Offset> where it.size <= 12

// Nobody else is about, and service is held. The cart faces east, and the line runs from its
// counter by way of these corners, which are measured from the grill.
pub fn night_with_line_through(corners: [Vec2], ground: Ground) -> Night {
  var night = night_on(ground, coals)
  night.serve_or_hold(false)
  var places = List<Point>(), tail = night.tail()
  for corner in corners {
    way = coals + corner - tail.place()
    for _ in 0..(way.length() / 0.475).round().to_int_clamped(0, 999) {
      tail = ground.walk(tail, Step.along(way.normalize_or_zero() * 0.475))
      places.push(tail)
    }
  }

  join_at(edit night, places)
  night
}

// An alley runs east through the grill, and has no room to step aside.
pub fn alley() -> Ground { Ground(place => (place.y - coals.y).abs() < 0.5) }

// Smoke rises within three seconds of a tap, and the line is the same but for where it crossed.
fn expect_line_to_step_aside(take night: Night) {
  before = copy night.line
  night.turn_skewers()
  var has_risen = false
  for _ in 0..3 * ticks_per_second {
    step_with_no_gap(edit night)
    if not night.smoke.wisps.is_empty() { has_risen = true }
  }

  expect has_risen and night.line.stall.queue == before.stall.queue

  var along: List<F32> = [0], crossings = List<F32>()
  for k, place in before.places {
    if k > 0 {
      along.push(along[k - 1] + place.distance_to(before.places[k - 1]))
    }

    if (place.place() - coals).max_abs_component() <= 1 { crossings.push(along[k]) }
  }

  expect not crossings.is_empty()
  for k, place in before.places {
    if crossings.all(crossing => (along[k] - crossing).abs() > 10) {
      expect night.line.places[k].distance_to(place) < 1
    }
  }
}

// Runs until the whole cloud is out.
pub fn expect_no_long_wait(edit night: Night) {
  var waited = 0
  while night.grill.pent_up > 0 {
    pent_up = night.grill.pent_up
    step_with_no_gap(edit night)
    waited = if night.grill.pent_up == pent_up { waited + 1 } else { 0 }
    expect waited <= 3 * ticks_per_second
  }
}

test "a held line that's left lying across the grill steps aside, and keeps its shape" {
  corners: List<Vec2> = each(
    [vec2(-30, 0)],
    [vec2(15, 0), vec2(15, -15), vec2(0, -15), vec2(0, 25)],
    [vec2(15, 0), vec2(15, 15), vec2(-20, -20)],
  )

  expect_line_to_step_aside(night_with_line_through(corners, Ground(_ => true)))
}

test "a held line steps off the grill that it crosses at any angle, near its head or far from it" (
  crossing: Offset,
  angle: u8,
  run_up: u8,
) {
  set_time_limit(120s)
  (at, heading) = (crossing.within(0.5), direction(F32(angle) / 256 * tau))
  corners = [at - heading * (2 + F32(run_up) / 10), at, at + heading * 30]
  expect_line_to_step_aside(night_with_line_through(corners, Ground(_ => true)))
}

// The sales roll the cart into the tangle, so the counter and the grill can be anywhere in it.
test "no cloud waits over three seconds, however the line is tangled round the cart" (
  tangle: Tangle,
  building_from: u8?,
  sales: u8,
  is_serving: Bool,
) {
  set_time_limit(120s)

  // A building's corner is beside the cart, and there's always room on the other side.
  ground = Ground(place => {
    not (building_from is some(x) and place.x > 96 + F32(x % 8) and place.y > 101)
  })

  corners = tangle.map(corner => corner.within(4)) + [vec2(-3, -3), vec2(-25, -3)]
  var night = night_with_line_through(corners, ground)
  night.serve_or_hold(true)
  while night.line.stall.sold < sales % 32 { step_with_no_gap(edit night) }
  night.serve_or_hold(is_serving)
  night.turn_skewers()
  expect_no_long_wait(edit night)
}

test "no cloud waits over three seconds while a line that runs straight back is served" {
  var night = night_with_line_through([vec2(-30, 0)], Ground(_ => true))
  for _ in 0..each(0..16) { serve_between_ticks(edit night) }
  night.turn_skewers()
  expect_no_long_wait(edit night)
}

test "no cloud waits over three seconds for a drag that doesn't move the line at the grill" (
  angle: u8,
  is_pulled: Bool,
) {
  set_time_limit(120s)
  heading = direction(F32(angle) / 256 * tau)
  corners = [heading * -6, heading * 70, heading * 70 + heading.perpendicular() * 20]
  var night = night_with_line_through(corners, Ground(_ => true))
  night.pull_tail(night.tail().place() - heading * if is_pulled { 15 } else { 0 })
  night.turn_skewers()
  expect_no_long_wait(edit night)
}

test "in an alley with no room to step aside, the cloud waits and none of it is lost" {
  var night = night_with_line_through([vec2(-30, 0)], alley())
  before = copy night.line.places
  night.turn_skewers()
  run_seconds(edit night, 5)
  expect night.is_smothered() and night.grill.pent_up == 300 and night.line.places == before

  send_everyone_home(edit night)
  run_seconds(edit night, 2)
  expect night.smoke.wisps.size == 300
}
