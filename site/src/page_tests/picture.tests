import random
import shading { Vec2, vec2 }
import test_tabs { BrowserTab, TestColor, css, wait }
import ../game { Game }
import ../game_helpers { run_ticks }
import ../picture/figure { Figure }
import ../picture/stage { Stage }
import ../rules/grid
import ../town/houses { Compounds }
import ./page_helpers {
  color_at, draw, hold_tap_and_fan_in_both, is_green, is_red, open_page, open_still_game,
  settling_time, still_twin, takings, tally, twin_of, window_size,
}

with test_tabs

// Lets the apprentice play for a while, both in the page and in its twin.
fn watch(seconds: Int) -> (BrowserTab, Game) {
  tab = open_page()
  wait(1s * seconds - 400ms)
  draw(tab)
  var twin = twin_of(tab, is_watching: true)
  run_ticks(edit twin, seconds * 60)
  (tab, twin)
}

fn is_in_view(twin: Game, place: Vec2) -> Bool {
  twin.framing.stage.inset(0.02).has(twin.framing.camera.uv_of(place))
}

// Whether three in four of some places that are in view have the right color. The others may be
// hidden, as by a passer-by.
fn mostly_shows(
  tab: BrowserTab,
  twin: Game,
  places: [Vec2],
  is_right: fn(TestColor) -> Bool,
) -> Bool {
  seen = places.filter(place => is_in_view(twin, place))
  expect seen.size >= 4
  tried = List.filled_by(12, k => seen[k * seen.size / 12])
  tried.count(place => is_right(color_at(tab, twin, place))) >= 9
}

fn is_golden(color: TestColor) -> Bool {
  color.r > 130 and color.r > color.g and Int(color.g) > Int(color.b) + 15
}

fn is_bright_red(color: TestColor) -> Bool { color.r > 200 and color.r > color.g * 2 }

fn chests_in_green(figures: [Figure]) -> List<Vec2> {
  figures
    .filter(figure => figure.cloth.g > figure.cloth.r * 10)
    .map(figure => figure.place - vec2(0, 0.6))
}

// The places just inside the blocks' walls that have the most smoke outside them.
fn smokiest_yards(twin: Game) -> List<Vec2> {
  var yards = List<Vec2>()
  for cell, clearance in twin.city.clearance {
    if -1.2 < clearance < -0.7 and is_in_view(twin, grid.center(cell)) {
      yards.push(grid.center(cell))
    }
  }

  wisps = twin.night.smoke.wisps.filter(wisp => wisp.life > 300)
  scored = yards.map(yard => (wisps.count(wisp => (wisp.at.place() - yard).length() < 2), yard))
  scored.sorted_by(pair => -pair.0)[..4].map(pair => pair.1)
}

test "the streets are drawn, and are drawn again after the GPU is lost" {
  set_time_limit(10m)
  (tab, twin) = (open_page(), Game(1, 1.6, true))
  expect color_at(tab, twin, twin.city.start.place()).r > 10

  tab.lose_gpu(missing_for: 1s)
  wait(2s)
  draw(tab)
  expect color_at(tab, twin, twin.city.start.place()).r > 10
}

test "the crowds, line, smoke, cart and houses are drawn where the rules have them" {
  set_time_limit(10m)

  // His first clouds are still thick.
  (tab, early) = watch(5)
  wisps = early.night.smoke.wisps.filter(wisp => wisp.life > 300).map(wisp => wisp.at.place() + 0.4)
  expect mostly_shows(tab, early, wisps, is_golden)
  expect smokiest_yards(early).all(yard => color_at(tab, early, yard).r < 85)

  // Five seconds later, the cart has left a trail.
  wait(4800ms)
  draw(tab)
  var twin = copy early
  run_ticks(edit twin, 300)
  night = twin.night

  stall = night.line.stall
  to_beach = (538 - night.cart.counter().place().x).ceil().to_fixed(0)
  expect stall.sold > 0
  expect tally(tab)
    == ["10:10 pm", (3000 - stall.sold).with_commas(), "{stall.queue.size}", "0", "{to_beach} m"]

  expect takings(tab) == "₦{(stall.sold * 500).with_commas()}"
  expect tab.count(css(".town-map .venue.fed")) == night.fed.size
  expect tab.attribute(css(".town-map .trail"), "points")?.starts_with("34,") == true

  var strollers = List<Figure>()
  for number, person in night.crowd.people {
    if person.occasion is none {
      strollers.push(Figure(number, none, person.at(night.now).place()))
    }
  }

  // Smoke turns everyone in it golden.
  strollers.retain(
    figure => night.smoke.wisps.all(wisp => (wisp.at.place() - figure.place).length() > 4)
  )
  still_out = strollers.filter(figure => not night.crowd.has_smelled[figure.number])
  lured = strollers.filter(figure => night.crowd.has_smelled[figure.number])
  expect mostly_shows(tab, twin, chests_in_green(still_out), is_green)
  expect mostly_shows(tab, twin, chests_in_green(lured), color => not is_green(color))

  hurrying = night.followers.map(follower => follower.at.place() - vec2(0, 0.7))
  expect mostly_shows(tab, twin, hurrying, color => max(color.r, max(color.g, color.b)) > 110)

  in_line = night.line.places.map(at => at.place() - vec2(0, 0.6))
  expect mostly_shows(tab, twin, in_line, color => max(color.r, max(color.g, color.b)) > 140)

  trail = night.cart.trail[..night.cart.trail.size - 14].filter(stop => stop.has_lamp)
  expect mostly_shows(tab, twin, trail.map(stop => stop.at.place()), color => color.r > 225)
  expect is_red(color_at(tab, twin, night.cart.shown_at - vec2(0, 1.2)))
  expect is_green(color_at(tab, twin, night.tail().place() - vec2(0, 0.8)))

  var rng = random.stream(1, 2)
  roofs = Compounds(twin.city, edit rng).houses.map(house => house.center - vec2(0, 1.5))
  expect mostly_shows(tab, twin, roofs, color => max(color.r, color.b) > 45)
}

test "the buses are drawn where the plan has them" {
  set_time_limit(10m)
  tab = open_still_game()
  for _ in 0..4 { tab.press("o") }
  wait(settling_time)
  draw(tab, 500ms)

  // The buses are beside the buttons, and so off the stage.
  var twin = still_twin(tab, 0.4096)
  twin.framing.stage = Stage.whole(window_size)
  buses = twin.city.plan.venues[0].props.map(bus => bus.plot.center + vec2(1.1, -0.85))
  expect mostly_shows(
    tab,
    twin,
    buses,
    color => color.r > color.g and Int(color.g) > Int(color.b) + 40,
  )
}

test "the sand is drawn up to each end of the beach, and no further" {
  set_time_limit(10m)
  tab = open_still_game()
  tab.click("Whole town")
  wait(settling_time)
  draw(tab, 500ms)
  var twin = still_twin(tab, 1)
  twin.apply(:toggle_whole_town)
  run_ticks(edit twin, 330)
  for (edge, inward) in [(F32(0), vec2(0, 3)), (F32(grid.rows), vec2(0, -3))] {
    for x in [543, 547, 551] {
      end = vec2(F32(x), edge)
      expect color_at(tab, twin, end + inward).r > color_at(tab, twin, end - inward).r + 20
    }
  }
}

test "those who are about to give up are flagged, and so is the cart, in the power cut too" {
  set_time_limit(80m)
  tab = open_still_game()
  var twin = still_twin(tab, 1)
  hold_tap_and_fan_in_both(tab, edit twin)

  // The flags are over their heads, and each has a white mark down its middle.
  for (seconds, is_anyone_red) in [(30, false), (20, true)] {
    wait(1s * seconds - 500ms)
    draw(tab, 500ms)
    run_ticks(edit twin, seconds * 60)
    (line, unit) = (twin.night.line, twin.framing.camera.height / 800)
    by_patience =
      List.filled_by(line.places.size, k => k).sorted_by(k => line.stall.queue[k].leaves_at)
    flags = by_patience
      .filter(k => line.stall.queue[k].leaves_at > twin.night.now + 60)[..8]
      .map(k => line.places[k].place() + vec2(unit * 3, -1.6 - unit * 6))
    expect mostly_shows(tab, twin, flags, color => is_bright_red(color) == is_anyone_red)
  }

  wait(96s)
  draw(tab, 500ms)
  run_ticks(edit twin, 96 * 60)
  expect tab.is_visible("NEPA don take light. The power is out.")
  pointer = color_at(
    tab,
    twin,
    twin.night.cart.shown_at - vec2(0, 4 + twin.framing.camera.height / 800 * 15),
  )
  expect min(pointer.r, min(pointer.g, pointer.b)) > 200
}
