import shading { vec2 }
import test_tabs { BoundingBox, css, wait }
import ../game_helpers { run_ticks }
import ../picture/guide { lantern_place }
import ./page_helpers {
  expect_no_overlap, is_legible, open_undrawn_page, orders, panels_and_toasts, stage_of, takings,
  tally, tally, twin_of,
}

with test_tabs

test "in Musa's first minute, no panel hides the cart or the lantern, or overlaps another" {
  set_time_limit(80m)
  (size, is_card_open) = (each(vec2(960, 600), vec2(390, 780)), each(true, false))
  tab = open_undrawn_page("/", size: size)
  if not is_card_open { tab.click("Watch Musa, the apprentice") }
  var twin = twin_of(tab, is_watching: true), saw_caption = false, saw_toast = false
  run_ticks(edit twin, 12)
  for _ in 0..60 {
    wait(1s)
    for _ in 0..60 {
      twin.step()
      ends = [twin.night.cart.shown_at, lantern_place(twin.night)]
      expect ends.all(end => twin.framing.stage.inset(0.05).has(twin.framing.camera.uv_of(end)))
    }

    expect stage_of(tab) == twin.framing.stage
    panels = panels_and_toasts(tab)
    for place in [twin.night.cart.shown_at, lantern_place(twin.night)] {
      at = twin.framing.camera.uv_of(place) * size
      ring = BoundingBox { x: F64(at.x) - 15, y: F64(at.y) - 15, width: 30, height: 30 }
      expect is_legible(ring, size) and not panels.any(panel => panel.overlaps(ring))
    }

    expect_no_overlap(panels)
    if tab.has_text(css(".advice"), "funnel smoke round the corner") { saw_caption = true }
    if tab.count(css(".toast")) > 0 { saw_toast = true }
  }

  expect saw_caption and saw_toast and tab.is_visible("Follow the Suya Smoke") == is_card_open
  expect orders(tab)[0].ends_with("Open, {twin.night.waiting_from(:wedding)} in line")
  if is_card_open { return }

  names: List<Text> = ["Turn skewers", "Hold the line", "Whole town", "Let Musa play"]
  expect tab.texts(css(".buttons button > span:not(.flames)")) == names
  expect tab.is_visible("Gone home") and tab.is_visible("Takings")
  words =
    tab.bounding_boxes(css(".buttons span, .tally dt, .tally dd, .takings > *, .orders li > *"))
  expect words.size > 30 and words.all(box => is_legible(box, size))
  for panel in [".tally", ".takings", ".orders", ".buttons"] {
    expect not tab.overflows_horizontally(css(panel))
  }

  // That leaves half of the window's height to play in.
  expect twin.framing.stage.to.y - twin.framing.stage.from.y > 0.5
}

test "the small map goes while the whole town is shown, and Musa plays on" {
  set_time_limit(10m)
  tab = open_undrawn_page("/")
  tab.click("Watch Musa, the apprentice")
  expect tab.count(css(".town-map")) == 1

  tab.click("Whole town")
  wait(500ms)
  sticks_left = tally(tab)[1]
  wait(10s)
  expect tab.count(css(".town-map")) == 0
  expect tab.attribute("Let Musa play", "aria-pressed") == "true" and tally(tab)[1] != sticks_left

  tab.click("Whole town")
  wait(500ms)
  expect tab.count(css(".town-map")) == 1
}
