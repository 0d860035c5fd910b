import random
import shading { Vec2, vec2 }
import test_tabs { BoundingBox, BrowserTab, css }
import ./bests { win_with_the_storage_full }
import ./page_helpers {
  expect_no_overlap, is_legible, open_undrawn_page, open_with_a_rush_button, orders, resize,
  takings, tally,
}

with test_tabs

// The two smallest windows that README.md allows, and some larger ones, of which most are small.
fn windows() -> List<Vec2> {
  var rng = random.new(1), sizes = List<Vec2>()
  for smallest in [vec2(320, 560), vec2(568, 280)] {
    for k in 0..24 {
      sizes.push(smallest + vec2(F32(rng.below(k * k + 1)), F32(rng.below(k * k / 2 + 1))))
    }
  }

  sizes
}

fn is_inside(box: BoundingBox, panel: BoundingBox) -> Bool {
  panel.x <= box.x <= panel.x + panel.width - box.width
    and panel.y <= box.y <= panel.y + panel.height - box.height
}

fn expect_figures_in_their_panels(tab: BrowserTab, size: Vec2) {
  for (panel, parts) in [(".orders", "li > *"), (".takings", "> *"), (".tally", "> *")] {
    (box, figures) = (tab.bounding_box(css(panel)), tab.bounding_boxes(css("{panel} {parts}")))
    expect figures.all(figure => is_inside(figure, box) and is_legible(figure, size))
  }

  expect not tab.overflows_horizontally(css(".orders, .orders li > *"))
  expect_no_overlap(tab.bounding_boxes(css(".overlay .panel:not(:empty)")))
}

// The pointer can't be put on a button that something else covers.
fn expect_buttons_in_reach(tab: BrowserTab, size: Vec2, names: [Str]) {
  resize(tab, size)
  for name in names {
    box = tab.bounding_box(name)
    expect is_legible(box, size) and min(box.width, box.height) >= 24
    tab.point_at(name, box.width / 2, box.height / 2)
  }
}

test "on a narrow phone, the orders stay in their panel beside a Rush button" {
  set_time_limit(80m)
  tab = open_with_a_rush_button()
  tab.click("Watch Musa, the apprentice")
  for size in [vec2(390, 780), vec2(360, 640), vec2(320, 660)] {
    resize(tab, size)
    expect_figures_in_their_panels(tab, size)
  }
}

test "in any window, every figure is in its panel, with a Rush button or without" {
  set_time_limit(80m)
  tab = if each(true, false) { open_with_a_rush_button() } else { open_undrawn_page("/?city=10") }

  tab.click("Watch Musa, the apprentice")
  for size in windows() {
    resize(tab, size)
    expect_figures_in_their_panels(tab, size)
  }
}

test "the closing card of a win that couldn't be saved has its buttons in reach" {
  set_time_limit(160m)
  (tab, _) = win_with_the_storage_full()
  for size in windows() {
    expect_buttons_in_reach(tab, size, ["Play this city", "Next city"])
    expect is_inside(tab.bounding_box(css(".best")), tab.bounding_box(css(".ending")))
    expect_figures_in_their_panels(tab, size)
  }
}

test "in any window, every button is in reach on the opening card, in play and in the help" {
  set_time_limit(80m)
  tab = open_with_a_rush_button()
  for size in windows() {
    expect_buttons_in_reach(tab, size, ["Light the coals", "Watch Musa, the apprentice", "Rush"])
  }

  tab.click("Watch Musa, the apprentice")
  in_play = [
    "Rush", "Turn skewers", "Hold the line", "Whole town", "Let Musa play", "Pause and help",
  ]
  expect tab.count(css(".overlay button")) == in_play.size
  for size in windows() { expect_buttons_in_reach(tab, size, in_play) }

  // The help is long, and its buttons are at its end.
  tab.click("Pause and help")
  for size in windows() {
    resize(tab, size)
    tab.scroll_by(css("dialog"), 0, 2000)
    expect_buttons_in_reach(tab, size, ["Next city", "Start over", "Back to the grill"])
  }
}
