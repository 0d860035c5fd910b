import json
import shading { Vec2, vec2 }
import test_tabs { BrowserTab, css, wait }
import ../bests { Bests }
import ../game_helpers { game_on, hand_at, run_ticks }
import ../picture/guide { lantern_place }
import ./page_helpers {
  drag, open_undrawn_page, resize, settling_time, stage_of, takings, tally, window_size,
}

with test_tabs

// A frame takes less time in a small window, even if nothing is drawn.
const tiny_window: Vec2 = vec2(80, 50)

// The page hears of this as another tab's save.
fn store_best_of_city_6(tab: BrowserTab, naira: Int) {
  bests = Bests { by_city: Map.of([u32(6)], city => (city, naira)) }
  tab.store(:local, "bests", json.encode(bests))
}

// This simple way of playing happens to be enough in city 5.
fn win_city_5(tab: BrowserTab) {
  tab.click("Whole town")
  wait(settling_time)
  var twin = game_on(stage_of(tab), 5, false)
  twin.apply(:toggle_whole_town)
  run_ticks(edit twin, 300)
  lantern = hand_at(twin, lantern_place(twin.night)) * window_size
  drag(tab, lantern, hand_at(twin, twin.city.plan.landing().place()) * window_size)
  resize(tab, tiny_window)
  while tab.count(css(".ending")) == 0 {
    figures = tally(tab)
    if figures[2].to_int() is some(0..200) { tab.press("t") }
    wait(1s)
    tab.press(if figures[4] == "Reached" { "left" } else { "right" })
    wait(2s)
  }

  resize(tab, window_size)
  expect tab.is_visible("Suya don finish!")
}

fn win_city_5_again(tab: BrowserTab) {
  tab.click("Play this city")
  wait(500ms)
  win_city_5(tab)
}

// City 6 has a best that was saved earlier. Returns the tab, and what it says of city 5's.
pub fn win_with_the_storage_full() -> (BrowserTab, Text) {
  tab = open_undrawn_page("/?city=5")
  store_best_of_city_6(tab, 600)
  tab.set_storage_full(true)
  tab.click("Light the coals")
  wait(500ms)
  win_city_5(tab)
  best = "Your best in this city is {takings(tab)}."
  expect tab.texts(css(".best")) == ["A new best! {best} This browser couldn't save it."]
  (tab, best)
}

fn idle_until_dawn(tab: BrowserTab) {
  resize(tab, tiny_window)
  wait(482s)
  resize(tab, window_size)
}

test "a win of my own is remembered for its city, though what was saved before can't be read" {
  set_time_limit(160m)
  tab = open_undrawn_page("/?city=5")
  tab.store(:local, "bests", "not what was saved")
  wait(5s)
  expect tab.is_visible("Follow the Suya Smoke") and tab.count(css(".best")) == 0

  // Musa has been playing, but this starts over.
  tab.click("Light the coals")
  wait(500ms)
  win_city_5(tab)
  best = "Your best in this city is {takings(tab)}."
  expect tab.texts(css(".best")) == ["A new best! {best}"]

  tab.reload()
  wait(500ms)
  expect tab.is_visible("Follow the Suya Smoke") and tab.texts(css(".best")) == [best]
  tab.visit("/?city=6")
  wait(500ms)
  expect tab.is_visible("Follow the Suya Smoke") and tab.count(css(".best")) == 0
}

test "an unsaved best is saved by the next win, beside what another tab has saved meanwhile" {
  set_time_limit(160m)
  (tab, best) = win_with_the_storage_full()
  tab.set_storage_full(false)
  store_best_of_city_6(tab, 700)
  win_city_5_again(tab)
  expect tab.texts(css(".best")) == [best]

  tab.reload()
  wait(500ms)
  expect tab.texts(css(".best")) == [best]
  tab.visit("/?city=6")
  wait(500ms)
  expect tab.texts(css(".best")) == ["Your best in this city is ₦700."]
}

test "every closing card that shows an unsaved best says so, and no other does" {
  set_time_limit(160m)
  (tab, best) = win_with_the_storage_full()
  warning = "{best} This browser couldn't save it."
  win_city_5_again(tab)
  expect tab.texts(css(".best")) == [warning]

  tab.click("Play this city")
  idle_until_dawn(tab)
  expect tab.is_visible("Day don break") and tab.texts(css(".best")) == [warning]
  tab.click("Next city")
  idle_until_dawn(tab)
  expect tab.texts(css(".ending .best")) == ["Your best in this city is ₦600."]
}
