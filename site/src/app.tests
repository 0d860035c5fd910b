// Opening a city, playing it and moving on. page_tests/ has the page's other tests, by subject.
import shading { vec2 }
import test_tabs { BrowserTab, becomes_true, css, open_tab, wait }
import ./game { Game }
import ./game_helpers { hand_at, hand_at_the_tail, run_ticks }
import ./page_tests/page_helpers {
  color_at, drag, draw, hold_tap_and_fan_in_both, is_green, open_page, open_still_game,
  open_undrawn_page, orders, stage_of, still_twin, takings, tally, twin_of, window_size,
}
import ./rules/grid

with test_tabs

fn ordering_crowds(tab: BrowserTab) -> List<Text> { tab.texts(css(".orders .crowd")) }

fn go_to_the_next_city(tab: BrowserTab) {
  tab.click("Watch Musa, the apprentice")
  tab.click("Pause and help")
  tab.click("Next city")
  wait(500ms)
}

test "a browser with no GPU is told so" {
  expect open_tab("/").is_visible("This page needs a browser with WebGPU.")
}

test "an address that names no city opens city 1, and the next is city 2" {
  set_time_limit(10m)
  tab = open_undrawn_page("/?city={each("abc", "-1", "4294967296")}")
  expect ordering_crowds(tab) == ["Wedding", "Dambe ring", "Vigil"]
  go_to_the_next_city(tab)
  expect tab.address() == "/?city=2"
}

test "the last city is 4294967295, and the next is city 0" {
  set_time_limit(10m)
  tab = open_undrawn_page("/?city=4294967295")
  expect ordering_crowds(tab) == ["Vigil", "Night market", "Bus park"]
  go_to_the_next_city(tab)
  expect tab.address() == "/?city=0"
}

test "a player taps, swipes, drags and holds the line, and can pause and move on" {
  set_time_limit(10m)
  tab = open_page()
  expect tab.is_visible("Follow the Suya Smoke")
  tab.click("Light the coals")
  wait(300ms)
  expect tally(tab) == ["10:00 pm", "3,000", "0", "0", "500 m"]
  expect takings(tab) == "₦0"
  expect tab.texts(css(".town-map .order-open")) == ["1", "2", "3"]
  expect tab.attribute(css(".town-map text", text: "1"), "x") == "129"
  expect orders(tab) == [
    "1 | Wedding | by 12:30 am | 0/150 | Open, 0 in line",
    "2 | Dambe ring | by 1:00 am | 0/150 | Open, 0 in line",
    "3 | Vigil | by 3:00 am | 0/150 | Open, 0 in line",
  ]

  expect tab.is_visible("Tap anywhere to turn a row of skewers.")

  tab.press("h")
  drag(tab, vec2(150, 250), vec2(150, 250))
  expect tab.count(css(".spent")) == 1 and tab.attribute("Hold the line", "aria-pressed") == "true"
  expect tab.is_visible("Swipe to fan the smoke down the street.")
  drag(tab, vec2(150, 250), vec2(250, 250))
  expect tab.is_visible("Drag the green lantern to bend your line. Smoke runs along it.")
  drag(tab, vec2(430, 240), vec2(600, 200))
  expect tab.is_visible("The line is short. Funnel some smoke into a crowd.")

  wait(15s)
  expect tally(tab)[1] == "3,000" and tally(tab)[2].to_int() is some(50..=300)
  tab.click("Hold the line")
  wait(1s)
  expect tally(tab)[1] != "3,000"

  tab.click("Pause and help")
  paused = tally(tab)
  wait(5s)
  expect tab.is_visible("How to play") and tally(tab) == paused
  tab.click("Next city")
  wait(300ms)
  expect tab.address() == "/?city=2" and tally(tab)[..3] == ["10:00 pm", "3,000", "0"]
}

test "the page blames the line while its tail is kept on the grill, and it steps off once let go" {
  set_time_limit(10m)
  (tab, canvas) = (open_still_game(), css("canvas"))
  var twin = still_twin(tab, 1)
  hold_tap_and_fan_in_both(tab, edit twin)
  wait(25s)
  run_ticks(edit twin, 25 * 60)

  // The town slides under the hand, which has to keep up with the grill.
  tail = hand_at_the_tail(twin)
  tab.finger_down(canvas, F64(tail.x * window_size.x), F64(tail.y * window_size.y))
  twin.apply(:press(tail))
  for move in 0..60 {
    hand = hand_at(twin, grid.center(twin.night.cart.grill().cell()))
    tab.finger_move(canvas, F64(hand.x * window_size.x), F64(hand.y * window_size.y))
    twin.apply(:move(hand))
    if move == 44 { tab.press("t") }
    wait(250ms)
    run_ticks(edit twin, 15)
  }

  blame = "The line is standing on your grill, so the smoke has to wait."
  expect tab.is_visible(blame)
  tab.finger_up()
  wait(1s)
  expect not tab.is_visible(blame)
}

test "a power cut darkens the town, and dawn brightens it and ends the night" {
  set_time_limit(160m)
  tab = open_page()
  tab.set_frame_rate(4)
  tab.press("h")
  tab.click("Whole town")
  wait(10s)
  var twin = twin_of(tab)
  twin.apply(:toggle_whole_town)
  run_ticks(edit twin, 600)

  draw(tab, 500ms)
  expect tab.texts(css(".sign"))[..3] == ["Bus park", "Wedding 1 0/150", "Concert"]
  lagoon = color_at(tab, twin, vec2(572, 100))
  expect lagoon.b > lagoon.r
  for prop in twin.city.plan.venues.flat_map(venue => venue.props) {
    if prop.kind == :pitch { expect is_green(color_at(tab, twin, prop.plot.center + 7)) }
  }

  square = color_at(tab, twin, twin.city.plan.venues[0].center)
  wait(141s)
  draw(tab, 500ms)
  expect tab.is_visible("Wedding order missed.")
  expect orders(tab).map(order => order.ends_with("Missed")) == [true, false, false]
  expect tab.texts(css(".sign small")) == ["1✕ Missed", "2 0/150", "3 0/150"]
  expect tab.is_visible("NEPA don take light. The power is out.")
  expect Int(color_at(tab, twin, twin.city.plan.venues[0].center).g) < Int(square.g) - 20

  wait(334s)
  twin.framing.stage = stage_of(tab)
  run_ticks(edit twin, 300)
  draw(tab, 500ms)
  expect Int(color_at(tab, twin, vec2(572, 100)).g) > Int(lagoon.g) + 30
  expect tab.is_visible("Day don break") and tally(tab)[0] == "6:00 am"
  expect orders(tab).all(order => order.ends_with("0/150 | Missed"))

  // Musa had turned a row before service was held, and all 94 who smelled it gave up.
  expect tally(tab)[3] == "94" and takings(tab) == "−₦18,800"
  expect tab.texts(css(".reckoning dd")) == ["₦0", "₦0", "₦18,800", "−₦18,800"]
  expect tab.stored(:local, "bests") is none and tab.count(css(".best")) == 0

  // Unlike the apprentice, a player isn't moved on to the next city.
  wait(25s)
  expect tab.is_visible("Day don break") and tab.address() == "/"
}

test "Musa goes on to play the next city 20 seconds after he wins" {
  set_time_limit(160m)
  var twin = Game(1, 1.6, true)
  while twin.night.outcome() is none { twin.step() }

  tab = open_page()
  tab.set_frame_rate(4)
  tab.click("Watch Musa, the apprentice")
  wait(1s * (twin.night.now / 60 - 1))
  expect not tab.is_visible("Suya don finish!")
  expect becomes_true(3s, () => tab.is_visible("Suya don finish!"))
  wait(19s)
  expect tab.address() == "/" and tally(tab)[1] == "0" and tally(tab)[4] == "Reached"
  expect tab.texts(css(".sign small")) == ["1✓ Filled", "2✓ Filled", "3✓ Filled"]
  expect orders(tab).all(order => order.ends_with("150/150 | Filled"))
  expect tab.is_visible("Musa helped win this night, so it doesn't count toward your best.")
  expect tab.stored(:local, "bests") is none
  paid_out = twin.night.books.gave_up * 200
  total = "₦{(1_800_000 - paid_out).with_commas()}"
  expect paid_out > 0 and takings(tab) == total
  expect tab.texts(css(".reckoning dd"))
    == ["₦1,500,000", "₦300,000", "₦{paid_out.with_commas()}", total]

  wait(2s)
  expect tab.address() == "/?city=2" and tally(tab)[..2] == ["10:00 pm", "3,000"]
  expect tab.attribute("Let Musa play", "aria-pressed") == "true"
  streets = Game(2, 1.6, true).city.plan.streets.size
  expect tab.count(css(".town-map line")) == streets and streets != twin.city.plan.streets.size
  wait(10s)
  expect tally(tab)[1] != "3,000"
}
