import json
import random
import shading { Vec2, vec2 }
import test_tabs { BoundingBox, BrowserTab, TestColor, becomes_true, css, open_tab, wait }
import ./bearings
import ./bests { Bests }
import ./controls
import ./game { Game }
import ./game_helpers { game_on, hand_at_the_tail, run_ticks }
import ./page_tests/page_helpers {
  color_at, drag, draw, expect_no_overlap, hold_tap_and_fan_in_both, is_green, is_legible, is_red,
  open_page, open_still_game, open_undrawn_page, open_with_a_rush_button, orders, panels_and_toasts,
  resize, settling_time, stage_of, still_twin, takings, tally, twin_of, window_size,
}
import ./picture/figure { Figure }
import ./picture/guide { lantern_place }
import ./picture/stage { Stage }
import ./rules/grid
import ./town/houses { Compounds }

with test_tabs

// A frame takes less time in a small window, even if nothing is drawn.
const tiny_window: Vec2 = vec2(80, 50)

fn is_in_view(twin: Game, place: Vec2) -> Bool {
  twin.stage.inset(0.02).has(twin.camera.uv_of(place))
}

// Whether three in four of some places that are in view have the right color. The others may be
// hidden, as by a passer-by.
fn mostly_shows(
  tab: BrowserTab,
  twin: Game,
  places: [Vec2],
  is_right: fn(TestColor) -> Bool,
) -> Bool {
  seen = places.filter(place => is_in_view(twin, place))
  expect seen.size >= 4
  tried = List.filled_by(12, k => seen[k * seen.size / 12])
  tried.count(place => is_right(color_at(tab, twin, place))) >= 9
}

// Lets the apprentice play for a while, both in the page and in its twin.
fn watch(seconds: Int) -> (BrowserTab, Game) {
  tab = open_page()
  wait(1s * seconds - 400ms)
  draw(tab)
  var twin = twin_of(tab, is_watching: true)
  run_ticks(edit twin, seconds * 60)
  (tab, twin)
}

fn shows_cart_and_lantern(tab: BrowserTab, twin: Game) -> Bool {
  is_red(color_at(tab, twin, twin.night.cart.shown_at - vec2(0, 1.2)))
    and is_green(color_at(tab, twin, twin.night.tail().place() - vec2(0, 0.8)))
}

// From far out, the ring round the lantern hides the cart, but a sign comes into view.
fn shows_first_sign(tab: BrowserTab, twin: Game) -> Bool {
  sign = bearings.signs(twin)[0]
  box = tab.bounding_box(css(".sign", text: sign.occasion.title))
  (F32(box.x + box.width / 2) - sign.at.x * window_size.x).abs() < 2
}

// It turns a row itself, since the advice to fan only follows that.
fn has_turned_or_fanned(tab: BrowserTab) -> Bool {
  tab.press("t")
  wait(500ms)
  tab.count(css(".spent")) != 1 or not tab.is_visible("Swipe to fan the smoke down the street.")
}

fn is_golden(color: TestColor) -> Bool {
  color.r > 130 and color.r > color.g and Int(color.g) > Int(color.b) + 15
}

fn chests_in_green(figures: [Figure]) -> List<Vec2> {
  figures
    .filter(figure => figure.cloth.g > figure.cloth.r * 10)
    .map(figure => figure.place - vec2(0, 0.6))
}

// The places just inside the blocks' walls that have the most smoke outside them.
fn smokiest_yards(twin: Game) -> List<Vec2> {
  var yards = List<Vec2>()
  for cell, clearance in twin.city.clearance {
    if -1.2 < clearance < -0.7 and is_in_view(twin, grid.center(cell)) {
      yards.push(grid.center(cell))
    }
  }

  wisps = twin.night.smoke.wisps.filter(wisp => wisp.life > 300)
  scored = yards.map(yard => (wisps.count(wisp => (wisp.at.place() - yard).length() < 2), yard))
  scored.sorted_by(pair => -pair.0)[..4].map(pair => pair.1)
}

test "a browser with no GPU is told so" {
  expect open_tab("/").is_visible("This page needs a browser with WebGPU.")
}

test "the streets are drawn, and are drawn again after the GPU is lost" {
  set_time_limit(10m)
  (tab, twin) = (open_page(), Game(1, 1.6, true))
  expect color_at(tab, twin, twin.city.start.place()).r > 10

  tab.lose_gpu(missing_for: 1s)
  wait(2s)
  draw(tab)
  expect color_at(tab, twin, twin.city.start.place()).r > 10
}

test "the crowds, line, smoke, cart and houses are drawn where the rules have them" {
  set_time_limit(10m)

  // His first clouds are still thick.
  (tab, early) = watch(5)
  wisps = early.night.smoke.wisps.filter(wisp => wisp.life > 300).map(wisp => wisp.at.place() + 0.4)
  expect mostly_shows(tab, early, wisps, is_golden)
  expect smokiest_yards(early).all(yard => color_at(tab, early, yard).r < 85)

  // Five seconds later, the cart has left a trail.
  wait(4800ms)
  draw(tab)
  var twin = copy early
  run_ticks(edit twin, 300)
  night = twin.night

  stall = night.line.stall
  to_beach = (538 - night.cart.counter().place().x).ceil().to_fixed(0)
  expect stall.sold > 0
  expect tally(tab)
    == ["10:10 pm", (3000 - stall.sold).with_commas(), "{stall.queue.size}", "0", "{to_beach} m"]

  expect takings(tab) == "₦{(stall.sold * 500).with_commas()}"
  expect tab.count(css(".town-map .venue.fed")) == night.fed.size
  expect tab.attribute(css(".town-map .trail"), "points")?.starts_with("34,") == true

  var strollers = List<Figure>()
  for number, person in night.crowd.people {
    if person.occasion is none {
      strollers.push(Figure(number, none, person.at(night.now).place()))
    }
  }

  // Smoke turns everyone in it golden.
  strollers.retain(
    figure => night.smoke.wisps.all(wisp => (wisp.at.place() - figure.place).length() > 4)
  )
  still_out = strollers.filter(figure => not night.crowd.has_smelled[figure.number])
  lured = strollers.filter(figure => night.crowd.has_smelled[figure.number])
  expect mostly_shows(tab, twin, chests_in_green(still_out), is_green)
  expect mostly_shows(tab, twin, chests_in_green(lured), color => not is_green(color))

  hurrying = night.followers.map(follower => follower.at.place() - vec2(0, 0.7))
  expect mostly_shows(tab, twin, hurrying, color => max(color.r, max(color.g, color.b)) > 110)

  in_line = night.line.places.map(at => at.place() - vec2(0, 0.6))
  expect mostly_shows(tab, twin, in_line, color => max(color.r, max(color.g, color.b)) > 140)

  trail = night.cart.trail[..night.cart.trail.size - 14].filter(stop => stop.has_lamp)
  expect mostly_shows(tab, twin, trail.map(stop => stop.at.place()), color => color.r > 225)
  expect is_red(color_at(tab, twin, night.cart.shown_at - vec2(0, 1.2)))
  expect is_green(color_at(tab, twin, night.tail().place() - vec2(0, 0.8)))

  var rng = random.stream(1, 2)
  roofs = Compounds(twin.city, edit rng).houses.map(house => house.center - vec2(0, 1.5))
  expect mostly_shows(tab, twin, roofs, color => max(color.r, color.b) > 45)
}

test "and so are the buses" {
  set_time_limit(10m)
  tab = open_still_game()
  for _ in 0..4 { tab.press("o") }
  wait(settling_time)
  draw(tab, 500ms)

  // The buses are beside the buttons, and so off the stage.
  var twin = still_twin(tab, 0.4096)
  twin.stage = Stage.whole(window_size)
  buses = twin.city.plan.venues[0].props.map(bus => bus.plot.center + vec2(1.1, -0.85))
  expect mostly_shows(
    tab,
    twin,
    buses,
    color => color.r > color.g and Int(color.g) > Int(color.b) + 40,
  )
}

test "a player taps, swipes, drags and holds the line, and can pause and move on" {
  set_time_limit(10m)
  tab = open_page()
  expect tab.is_visible("Follow the Suya Smoke")
  tab.click("Light the coals")
  wait(300ms)
  expect tally(tab) == ["10:00 pm", "3,000", "0", "0", "500 m"]
  expect takings(tab) == "₦0"
  expect tab.texts(css(".town-map .order-open")) == ["1", "2", "3"]
  expect tab.attribute(css(".town-map text", text: "1"), "x") == "129"
  expect orders(tab) == [
    "1 | Wedding | by 12:30 am | 0/150 | Open, 0 in line",
    "2 | Dambe ring | by 1:00 am | 0/150 | Open, 0 in line",
    "3 | Vigil | by 3:00 am | 0/150 | Open, 0 in line",
  ]

  expect tab.is_visible("Tap anywhere to turn a row of skewers.")

  tab.press("h")
  drag(tab, vec2(150, 250), vec2(150, 250))
  expect tab.count(css(".spent")) == 1 and tab.attribute("Hold the line", "aria-pressed") == "true"
  expect tab.is_visible("Swipe to fan the smoke down the street.")
  drag(tab, vec2(150, 250), vec2(250, 250))
  expect tab.is_visible("Drag the green lantern to bend your line. Smoke runs along it.")
  drag(tab, vec2(430, 240), vec2(600, 200))
  expect tab.is_visible("The line is short. Funnel some smoke into a crowd.")

  wait(15s)
  expect tally(tab)[1] == "3,000" and tally(tab)[2].to_int() is some(50..=300)
  tab.click("Hold the line")
  wait(1s)
  expect tally(tab)[1] != "3,000"

  tab.click("Pause and help")
  paused = tally(tab)
  wait(5s)
  expect tab.is_visible("How to play") and tally(tab) == paused
  tab.click("Next city")
  wait(300ms)
  expect tab.address() == "/?city=2" and tally(tab)[..3] == ["10:00 pm", "3,000", "0"]
}

test "the page blames the line while its tail is kept on the grill, and it steps off once let go" {
  set_time_limit(10m)
  (tab, canvas) = (open_still_game(), css("canvas"))
  var twin = still_twin(tab, 1)
  hold_tap_and_fan_in_both(tab, edit twin)
  wait(25s)
  run_ticks(edit twin, 25 * 60)

  // The town slides under the hand, which has to keep up with the grill.
  tail = hand_at_the_tail(twin)
  tab.finger_down(canvas, F64(tail.x * window_size.x), F64(tail.y * window_size.y))
  twin.apply(:press(tail))
  for move in 0..60 {
    hand = twin.camera.uv_of(grid.center(twin.night.cart.grill().cell()))
    tab.finger_move(canvas, F64(hand.x * window_size.x), F64(hand.y * window_size.y))
    twin.apply(:move(hand))
    if move == 44 { tab.press("t") }
    wait(250ms)
    run_ticks(edit twin, 15)
  }

  blame = "The line is standing on your grill, so the smoke has to wait."
  expect tab.is_visible(blame)
  tab.finger_up()
  wait(1s)
  expect not tab.is_visible(blame)
}

test "a player with only a keyboard can turn, fan, bend the line and zoom" {
  set_time_limit(10m)
  tab = open_still_game()
  for key in ["i", "o", "o", "o", "o"] { tab.press(key) }
  wait(settling_time)
  expect shows_first_sign(tab, still_twin(tab, 0.512))

  tab.press("t")
  tab.press("right")
  wait(500ms)
  expect tab.is_visible("Drag the green lantern to bend your line. Smoke runs along it.")
  tab.press("shift+d")
  wait(500ms)
  expect tab.is_visible("The line is short. Funnel some smoke into a crowd.")
}

test "no key switches anything again by being kept down" {
  set_time_limit(10m)
  tab = open_still_game()
  for command in controls.keys {
    chord = command.keys.split('+').list()
    for key in chord { tab.key_down(key) }
    wait(500ms)
    pressed = tab.texts(css("[aria-pressed=true]"))
    tab.key_repeat(chord[chord.size - 1])
    for key in chord { tab.key_up(key) }
    wait(500ms)
    expect tab.texts(css("[aria-pressed=true]")) == pressed
  }

  expect tab.texts(css("[aria-pressed=true]")) == ["Hold the line", "Whole town"]
}

test "a key that leads the line goes on doing so while it's kept down" {
  set_time_limit(10m)
  tab = open_still_game()
  tab.key_down("d")
  tab.key_repeat("d")
  tab.key_up("d")

  // The cart creeps on until it's three meters from the mark.
  wait(20s)
  expect tally(tab)[4] == "483 m"
}

test "a power cut darkens the town, and dawn brightens it and ends the night" {
  set_time_limit(160m)
  tab = open_page()
  tab.set_frame_rate(4)
  tab.press("h")
  tab.click("Whole town")
  wait(10s)
  var twin = twin_of(tab)
  twin.apply(:toggle_whole_town)
  run_ticks(edit twin, 600)

  draw(tab, 500ms)
  expect tab.texts(css(".sign"))[..3] == ["Bus park", "Wedding 1 0/150", "Concert"]
  lagoon = color_at(tab, twin, vec2(572, 100))
  expect lagoon.b > lagoon.r
  for prop in twin.city.plan.venues.flat_map(venue => venue.props) {
    if prop.kind == :pitch { expect is_green(color_at(tab, twin, prop.plot.center + 7)) }
  }

  square = color_at(tab, twin, twin.city.plan.venues[0].center)
  wait(141s)
  draw(tab, 500ms)
  expect tab.is_visible("Wedding order missed.")
  expect orders(tab).map(order => order.ends_with("Missed")) == [true, false, false]
  expect tab.texts(css(".sign small")) == ["1✕ Missed", "2 0/150", "3 0/150"]
  expect tab.is_visible("NEPA don take light. The power is out.")
  expect Int(color_at(tab, twin, twin.city.plan.venues[0].center).g) < Int(square.g) - 20

  wait(334s)
  twin.stage = stage_of(tab)
  run_ticks(edit twin, 300)
  draw(tab, 500ms)
  expect Int(color_at(tab, twin, vec2(572, 100)).g) > Int(lagoon.g) + 30
  expect tab.is_visible("Day don break") and tally(tab)[0] == "6:00 am"
  expect orders(tab).all(order => order.ends_with("0/150 | Missed"))

  // Musa had turned a row before service was held, and all 94 who smelled it gave up.
  expect tally(tab)[3] == "94" and takings(tab) == "−₦18,800"
  expect tab.texts(css(".reckoning dd")) == ["₦0", "₦0", "₦18,800", "−₦18,800"]
  expect tab.stored(:local, "bests") is none and tab.count(css(".best")) == 0

  // Unlike the apprentice, a player isn't moved on to the next city.
  wait(25s)
  expect tab.is_visible("Day don break") and tab.address() == "/"
}

test "the wheel zooms in and out, as far as its limits" {
  set_time_limit(10m)
  tab = open_still_game()
  for _ in 0..12 { tab.scroll_by(css("canvas"), 0, -300) }
  wait(settling_time)
  draw(tab, 500ms)
  expect shows_cart_and_lantern(tab, still_twin(tab, 3))
  expect not shows_cart_and_lantern(tab, still_twin(tab, 1))

  for _ in 0..24 { tab.scroll_by(css("canvas"), 0, 300) }
  wait(settling_time)
  expect shows_first_sign(tab, still_twin(tab, 0.4))
}

test "a pinch zooms by as much as the fingers close, and isn't a tap or a swipe" {
  set_time_limit(10m)
  (tab, canvas) = (open_still_game(), css("canvas"))
  tab.finger_down(canvas, 100, 150)
  tab.finger_down(canvas, 500, 150, finger: 2)
  tab.finger_move(canvas, 200, 150)
  tab.finger_move(canvas, 400, 150, finger: 2)
  tab.finger_up()
  tab.finger_up(finger: 2)
  wait(settling_time)
  expect shows_first_sign(tab, still_twin(tab, 0.5))
    and not shows_first_sign(tab, still_twin(tab, 0.4))
  expect not has_turned_or_fanned(tab)
}

test "Musa plays on through a pinch, and leaves at a tap" {
  set_time_limit(10m)
  (tab, canvas) = (open_page(), css("canvas"))
  tab.finger_down(canvas, 100, 150)
  tab.finger_down(canvas, 500, 150, finger: 2)
  tab.finger_move(canvas, 200, 150)
  tab.finger_up()
  tab.finger_up(finger: 2)
  wait(500ms)
  expect tab.attribute("Let Musa play", "aria-pressed") == "true"

  tab.finger_down(canvas, 100, 150)
  tab.finger_up()
  wait(500ms)
  expect tab.attribute("Let Musa play", "aria-pressed") == "false"
}

// Such fingers have no distance to divide by.
test "a pinch can start and end on one spot, and be interrupted" {
  set_time_limit(10m)
  (tab, canvas) = (open_still_game(), css("canvas"))
  tab.finger_down(canvas, 300, 150)
  tab.finger_down(canvas, 300, 150, finger: 2)
  tab.finger_move(canvas, 500, 150, finger: 2)
  tab.finger_move(canvas, 310, 150, finger: 2)
  tab.finger_move(canvas, 300, 150, finger: 2)
  tab.cancel_touch()
  wait(settling_time)
  expect shows_first_sign(tab, still_twin(tab, 0.4))

  // No finger is thought to be still down, so the next one is a tap.
  tab.finger_down(canvas, 100, 150)
  tab.finger_up()
  wait(500ms)
  expect tab.count(css(".spent")) == 1
}

test "a second finger ends a drag where it is, and the first doesn't take it up again" {
  set_time_limit(10m)
  (tab, canvas) = (open_still_game(), css("canvas"))
  twin = still_twin(tab, 1)
  tail = hand_at_the_tail(twin) * window_size
  mark = twin.camera.uv_of(twin.night.tail().place() + vec2(12, 0)) * window_size
  expect tally(tab)[4] == "500 m"
  tab.finger_down(canvas, F64(tail.x), F64(tail.y))
  tab.finger_move(canvas, F64(mark.x), F64(mark.y))
  wait(500ms)

  // The cart creeps on until it's three meters from the mark.
  tab.finger_down(canvas, 700, 150, finger: 2)
  wait(15s)
  expect tally(tab)[4] == "491 m"

  tab.finger_up(finger: 2)
  tab.finger_move(canvas, 100, 250)
  wait(5s)
  tab.finger_up()
  expect tally(tab)[4] == "491 m" and not has_turned_or_fanned(tab)
}

test "Musa goes on to play the next city 20 seconds after he wins" {
  set_time_limit(160m)
  var twin = Game(1, 1.6, true)
  while twin.night.outcome() is none { twin.step() }

  tab = open_page()
  tab.set_frame_rate(4)
  tab.click("Watch Musa, the apprentice")
  wait(1s * (twin.night.now / 60 - 1))
  expect not tab.is_visible("Suya don finish!")
  expect becomes_true(3s, () => tab.is_visible("Suya don finish!"))
  wait(19s)
  expect tab.address() == "/" and tally(tab)[1] == "0" and tally(tab)[4] == "Reached"
  expect tab.texts(css(".sign small")) == ["1✓ Filled", "2✓ Filled", "3✓ Filled"]
  expect orders(tab).all(order => order.ends_with("150/150 | Filled"))
  expect tab.is_visible("Musa helped win this night, so it doesn't count toward your best.")
  expect tab.stored(:local, "bests") is none
  paid_out = twin.night.books.gave_up * 200
  total = "₦{(1_800_000 - paid_out).with_commas()}"
  expect paid_out > 0 and takings(tab) == total
  expect tab.texts(css(".reckoning dd"))
    == ["₦1,500,000", "₦300,000", "₦{paid_out.with_commas()}", total]

  wait(2s)
  expect tab.address() == "/?city=2" and tally(tab)[..2] == ["10:00 pm", "3,000"]
  expect tab.attribute("Let Musa play", "aria-pressed") == "true"
  streets = Game(2, 1.6, true).city.plan.streets.size
  expect tab.count(css(".town-map line")) == streets and streets != twin.city.plan.streets.size
  wait(10s)
  expect tally(tab)[1] != "3,000"
}

test "in Musa's first minute, no panel hides the cart or the lantern, or overlaps another" {
  set_time_limit(80m)
  (size, is_card_open) = (each(vec2(960, 600), vec2(390, 780)), each(true, false))
  tab = open_undrawn_page("/", size: size)
  if not is_card_open { tab.click("Watch Musa, the apprentice") }
  var twin = twin_of(tab, is_watching: true), saw_caption = false, saw_toast = false
  run_ticks(edit twin, 12)
  for _ in 0..60 {
    wait(1s)
    for _ in 0..60 {
      twin.step()
      ends = [twin.night.cart.shown_at, lantern_place(twin.night)]
      expect ends.all(end => twin.stage.inset(0.05).has(twin.camera.uv_of(end)))
    }

    expect stage_of(tab) == twin.stage
    panels = panels_and_toasts(tab)
    for place in [twin.night.cart.shown_at, lantern_place(twin.night)] {
      at = twin.camera.uv_of(place) * size
      ring = BoundingBox { x: F64(at.x) - 15, y: F64(at.y) - 15, width: 30, height: 30 }
      expect is_legible(ring, size) and not panels.any(panel => panel.overlaps(ring))
    }

    expect_no_overlap(panels)
    if tab.has_text(css(".advice"), "funnel smoke round the corner") { saw_caption = true }
    if tab.count(css(".toast")) > 0 { saw_toast = true }
  }

  expect saw_caption and saw_toast and tab.is_visible("Follow the Suya Smoke") == is_card_open
  expect orders(tab)[0].ends_with("Open, {twin.night.waiting_from(:wedding)} in line")
  if is_card_open { return }

  names: List<Text> = ["Turn skewers", "Hold the line", "Whole town", "Let Musa play"]
  expect tab.texts(css(".buttons button > span:not(.flames)")) == names
  expect tab.is_visible("Gone home") and tab.is_visible("Takings")
  words =
    tab.bounding_boxes(css(".buttons span, .tally dt, .tally dd, .takings > *, .orders li > *"))
  expect words.size > 30 and words.all(box => is_legible(box, size))
  for panel in [".tally", ".takings", ".orders", ".buttons"] {
    expect not tab.overflows_horizontally(css(panel))
  }

  // That leaves half of the window's height to play in.
  expect twin.stage.to.y - twin.stage.from.y > 0.5
}

// This simple way of playing happens to be enough in city 5.
fn win_city_5(tab: BrowserTab) {
  tab.click("Whole town")
  wait(settling_time)
  var twin = game_on(stage_of(tab), 5, false)
  twin.apply(:toggle_whole_town)
  run_ticks(edit twin, 300)
  lantern = twin.camera.uv_of(lantern_place(twin.night)) * window_size
  drag(tab, lantern, twin.camera.uv_of(twin.city.plan.landing().place()) * window_size)
  resize(tab, tiny_window)
  while tab.count(css(".ending")) == 0 {
    figures = tally(tab)
    if figures[2].to_int() is some(0..200) { tab.press("t") }
    wait(1s)
    tab.press(if figures[4] == "Reached" { "left" } else { "right" })
    wait(2s)
  }

  resize(tab, window_size)
  expect tab.is_visible("Suya don finish!")
}

test "a win of my own is remembered for its city, though what was saved before can't be read" {
  set_time_limit(160m)
  tab = open_undrawn_page("/?city=5")
  tab.store(:local, "bests", "not what was saved")
  wait(5s)
  expect tab.is_visible("Follow the Suya Smoke") and tab.count(css(".best")) == 0

  // Musa has been playing, but this starts over.
  tab.click("Light the coals")
  wait(500ms)
  win_city_5(tab)
  best = "Your best in this city is {takings(tab)}."
  expect tab.texts(css(".best")) == ["A new best! {best}"]

  tab.reload()
  wait(500ms)
  expect tab.is_visible("Follow the Suya Smoke") and tab.texts(css(".best")) == [best]
  tab.visit("/?city=6")
  wait(500ms)
  expect tab.is_visible("Follow the Suya Smoke") and tab.count(css(".best")) == 0
}

fn is_bright_red(color: TestColor) -> Bool { color.r > 200 and color.r > color.g * 2 }

test "those who are about to give up are flagged, and so is the cart, in the power cut too" {
  set_time_limit(80m)
  tab = open_still_game()
  var twin = still_twin(tab, 1)
  hold_tap_and_fan_in_both(tab, edit twin)

  // The flags are over their heads, and each has a white mark down its middle.
  for (seconds, is_anyone_red) in [(30, false), (20, true)] {
    wait(1s * seconds - 500ms)
    draw(tab, 500ms)
    run_ticks(edit twin, seconds * 60)
    (line, unit) = (twin.night.line, twin.camera.height / 800)
    by_patience =
      List.filled_by(line.places.size, k => k).sorted_by(k => line.stall.queue[k].leaves_at)
    flags = by_patience
      .filter(k => line.stall.queue[k].leaves_at > twin.night.now + 60)[..8]
      .map(k => line.places[k].place() + vec2(unit * 3, -1.6 - unit * 6))
    expect mostly_shows(tab, twin, flags, color => is_bright_red(color) == is_anyone_red)
  }

  wait(96s)
  draw(tab, 500ms)
  run_ticks(edit twin, 96 * 60)
  expect tab.is_visible("NEPA don take light. The power is out.")
  pointer =
    color_at(tab, twin, twin.night.cart.shown_at - vec2(0, 4 + twin.camera.height / 800 * 15))
  expect min(pointer.r, min(pointer.g, pointer.b)) > 200
}

test "the Rush button can be read and pressed, hides no figure, and doesn't turn the skewers" {
  set_time_limit(80m)
  size = each(vec2(960, 600), vec2(390, 780))
  tab = open_with_a_rush_button(size: size)
  tab.click("Watch Musa, the apprentice")

  // A press that got through to the town would have a row to turn.
  expect becomes_true(20s, () => tab.count(css(".spent")) < 3)
  (button, panel) = (tab.bounding_box("Rush"), tab.bounding_box(css(".orders")))
  expect is_legible(button, size) and min(button.width, button.height) >= 24
  expect button.x + button.width <= panel.x + panel.width
  expect not tab.overflows_horizontally("Rush") and not tab.overflows_horizontally(css(".orders"))
  figures = tab.bounding_boxes(css(".orders li > :not(button)"))
  expect figures.size == 15 and not figures.any(figure => figure.overlaps(button))
  expect_no_overlap(panels_and_toasts(tab))

  spent = tab.count(css(".spent"))
  tab.point_at("Rush", button.width / 2, button.height / 2)
  tab.pointer_down()
  tab.pointer_up()
  wait(500ms)
  expect orders(tab).map(order => order.ends_with("| Rushing")) == [true, false, false]
  expect tab.count(css(".spent")) <= spent and not tab.is_visible("Rush")
  expect tab.attribute("Let Musa play", "aria-pressed") == "false"

  expect becomes_true(19s, () => orders(tab)[0].ends_with("150/150 | Filled"))
  wait(1s)
  expect tab.texts(css(".toast")).count(toast => toast.contains("Night market order filled!")) == 1

  // The keys still work, though the button that had the focus has gone.
  tab.press("h")
  wait(500ms)
  expect tab.attribute("Hold the line", "aria-pressed") == "true"
}

test "an order's key presses its button or does nothing, and each night has one rush" {
  set_time_limit(80m)
  tab = open_with_a_rush_button()
  for key in ["2", "3"] { tab.press(key) }
  wait(500ms)
  expect tab.is_visible("Follow the Suya Smoke") and tab.is_visible("Rush")

  tab.press("1")
  wait(500ms)
  expect tab.is_visible("Rushing") and tab.attribute("Let Musa play", "aria-pressed") == "false"
  tab.press("h")
  wait(500ms)
  held = orders(tab)[0]
  expect held.contains("| Open, ") and not tab.is_visible("Rush")
  tab.press("1")
  wait(500ms)
  expect orders(tab)[0].split('|').list()[3] == held.split('|').list()[3]
  expect tab.attribute("Hold the line", "aria-pressed") == "true"

  tab.click("Pause and help")
  expect tab.has_text(css("dialog"), "Rush an order once a night")
  tab.click("Start over")
  wait(500ms)
  tab.click("Let Musa play")
  expect becomes_true(120s, () => tab.is_visible("Rush"))
}

test "the sand is drawn up to each end of the beach, and no further" {
  set_time_limit(10m)
  tab = open_still_game()
  tab.click("Whole town")
  wait(settling_time)
  draw(tab, 500ms)
  var twin = still_twin(tab, 1)
  twin.apply(:toggle_whole_town)
  run_ticks(edit twin, 330)
  for (edge, inward) in [(F32(0), vec2(0, 3)), (F32(grid.rows), vec2(0, -3))] {
    for x in [543, 547, 551] {
      end = vec2(F32(x), edge)
      expect color_at(tab, twin, end + inward).r > color_at(tab, twin, end - inward).r + 20
    }
  }
}

// City 6 has a best that was saved earlier. Returns the tab, and what it says of city 5's.
fn win_with_the_storage_full() -> (BrowserTab, Text) {
  tab = open_undrawn_page("/?city=5")
  tab.store(:local, "bests", json.encode(Bests { by_city: Map.of([u32(6)], city => (city, 600)) }))
  tab.set_storage_full(true)
  tab.click("Light the coals")
  wait(500ms)
  win_city_5(tab)
  best = "Your best in this city is {takings(tab)}."
  expect tab.texts(css(".best")) == ["A new best! {best} This browser couldn't save it."]
  (tab, best)
}

fn win_city_5_again(tab: BrowserTab) {
  tab.click("Play this city")
  wait(500ms)
  win_city_5(tab)
}

test "an unsaved best is saved by the next win, beside what another tab has saved meanwhile" {
  set_time_limit(160m)
  (tab, best) = win_with_the_storage_full()
  tab.set_storage_full(false)
  tab.store(:local, "bests", json.encode(Bests { by_city: Map.of([u32(6)], city => (city, 700)) }))
  win_city_5_again(tab)
  expect tab.texts(css(".best")) == [best]

  tab.reload()
  wait(500ms)
  expect tab.texts(css(".best")) == [best]
  tab.visit("/?city=6")
  wait(500ms)
  expect tab.texts(css(".best")) == ["Your best in this city is ₦700."]
}

fn idle_until_dawn(tab: BrowserTab) {
  resize(tab, tiny_window)
  wait(482s)
  resize(tab, window_size)
}

test "every closing card that shows an unsaved best says so, and no other does" {
  set_time_limit(160m)
  (tab, best) = win_with_the_storage_full()
  warning = "{best} This browser couldn't save it."
  win_city_5_again(tab)
  expect tab.texts(css(".best")) == [warning]

  tab.click("Play this city")
  idle_until_dawn(tab)
  expect tab.is_visible("Day don break") and tab.texts(css(".best")) == [warning]
  tab.click("Next city")
  idle_until_dawn(tab)
  expect tab.texts(css(".ending .best")) == ["Your best in this city is ₦600."]
}

fn is_inside(box: BoundingBox, panel: BoundingBox) -> Bool {
  panel.x <= box.x <= panel.x + panel.width - box.width
    and panel.y <= box.y <= panel.y + panel.height - box.height
}

fn expect_figures_in_their_panels(tab: BrowserTab, size: Vec2) {
  for (panel, parts) in [(".orders", "li > *"), (".takings", "> *"), (".tally", "> *")] {
    (box, figures) = (tab.bounding_box(css(panel)), tab.bounding_boxes(css("{panel} {parts}")))
    expect figures.all(figure => is_inside(figure, box) and is_legible(figure, size))
  }

  expect not tab.overflows_horizontally(css(".orders, .orders li > *"))
  expect_no_overlap(tab.bounding_boxes(css(".overlay .panel:not(:empty)")))
}

test "on a narrow phone, the orders stay in their panel beside a Rush button" {
  set_time_limit(80m)
  tab = open_with_a_rush_button()
  tab.click("Watch Musa, the apprentice")
  for size in [vec2(390, 780), vec2(360, 640), vec2(320, 660)] {
    resize(tab, size)
    expect_figures_in_their_panels(tab, size)
  }
}

// The two smallest windows that README.md allows, and some larger ones, of which most are small.
fn windows() -> List<Vec2> {
  var rng = random.new(1), sizes = List<Vec2>()
  for smallest in [vec2(320, 560), vec2(568, 280)] {
    for k in 0..24 {
      sizes.push(smallest + vec2(F32(rng.below(k * k + 1)), F32(rng.below(k * k / 2 + 1))))
    }
  }

  sizes
}

test "in any window, every figure is in its panel, with a Rush button or without" {
  set_time_limit(80m)
  tab = if each(true, false) { open_with_a_rush_button() } else { open_undrawn_page("/?city=10") }

  tab.click("Watch Musa, the apprentice")
  for size in windows() {
    resize(tab, size)
    expect_figures_in_their_panels(tab, size)
  }
}

// The pointer can't be put on a button that something else covers.
fn expect_buttons_in_reach(tab: BrowserTab, size: Vec2, names: [Str]) {
  resize(tab, size)
  for name in names {
    box = tab.bounding_box(name)
    expect is_legible(box, size) and min(box.width, box.height) >= 24
    tab.point_at(name, box.width / 2, box.height / 2)
  }
}

test "the closing card of a win that couldn't be saved has its buttons in reach" {
  set_time_limit(160m)
  (tab, _) = win_with_the_storage_full()
  for size in windows() {
    expect_buttons_in_reach(tab, size, ["Play this city", "Next city"])
    expect is_inside(tab.bounding_box(css(".best")), tab.bounding_box(css(".ending")))
    expect_figures_in_their_panels(tab, size)
  }
}

test "in any window, every button is in reach on the opening card, in play and in the help" {
  set_time_limit(80m)
  tab = open_with_a_rush_button()
  for size in windows() {
    expect_buttons_in_reach(tab, size, ["Light the coals", "Watch Musa, the apprentice", "Rush"])
  }

  tab.click("Watch Musa, the apprentice")
  in_play = [
    "Rush", "Turn skewers", "Hold the line", "Whole town", "Let Musa play", "Pause and help",
  ]
  expect tab.count(css(".overlay button")) == in_play.size
  for size in windows() { expect_buttons_in_reach(tab, size, in_play) }

  // The help is long, and its buttons are at its end.
  tab.click("Pause and help")
  for size in windows() {
    resize(tab, size)
    tab.scroll_by(css("dialog"), 0, 2000)
    expect_buttons_in_reach(tab, size, ["Next city", "Start over", "Back to the grill"])
  }
}
