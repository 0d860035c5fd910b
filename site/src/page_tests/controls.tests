import shading { vec2 }
import test_tabs { BrowserTab, css, wait }
import ../bearings
import ../controls
import ../game { Game }
import ../game_helpers { hand_at, hand_at_the_tail }
import ./page_helpers {
  color_at, drag, draw, is_green, is_red, open_page, open_still_game, settling_time, still_twin,
  tally, window_size,
}

with test_tabs

fn shows_cart_and_lantern(tab: BrowserTab, twin: Game) -> Bool {
  is_red(color_at(tab, twin, twin.night.cart.shown_at - vec2(0, 1.2)))
    and is_green(color_at(tab, twin, twin.night.tail().place() - vec2(0, 0.8)))
}

// From far out, the ring round the lantern hides the cart, but a sign comes into view.
fn shows_first_sign(tab: BrowserTab, twin: Game) -> Bool {
  sign = bearings.signs(twin)[0]
  box = tab.bounding_box(css(".sign", text: sign.occasion.title))
  (F32(box.x + box.width / 2) - sign.at.x * window_size.x).abs() < 2
}

// It turns a row itself, since the advice to fan only follows that.
fn has_turned_or_fanned(tab: BrowserTab) -> Bool {
  tab.press("t")
  wait(500ms)
  tab.count(css(".spent")) != 1 or not tab.is_visible("Swipe to fan the smoke down the street.")
}

test "a player with only a keyboard can turn, fan, bend the line and zoom" {
  set_time_limit(10m)
  tab = open_still_game()
  for key in ["i", "o", "o", "o", "o"] { tab.press(key) }
  wait(settling_time)
  expect shows_first_sign(tab, still_twin(tab, 0.512))

  tab.press("t")
  tab.press("right")
  wait(500ms)
  expect tab.is_visible("Drag the green lantern to bend your line. Smoke runs along it.")
  tab.press("shift+d")
  wait(500ms)
  expect tab.is_visible("The line is short. Funnel some smoke into a crowd.")
}

test "no key switches anything again by being kept down" {
  set_time_limit(10m)
  tab = open_still_game()
  for command in controls.keys {
    chord = command.keys.split('+').list()
    for key in chord { tab.key_down(key) }
    wait(500ms)
    pressed = tab.texts(css("[aria-pressed=true]"))
    tab.key_repeat(chord[chord.size - 1])
    for key in chord { tab.key_up(key) }
    wait(500ms)
    expect tab.texts(css("[aria-pressed=true]")) == pressed
  }

  expect tab.texts(css("[aria-pressed=true]")) == ["Hold the line", "Whole town"]
}

test "a key that leads the line goes on doing so while it's kept down" {
  set_time_limit(10m)
  tab = open_still_game()
  tab.key_down("d")
  tab.key_repeat("d")
  tab.key_up("d")

  // The cart creeps on until it's three meters from the mark.
  wait(20s)
  expect tally(tab)[4] == "483 m"
}

test "the wheel zooms in and out, as far as its limits" {
  set_time_limit(10m)
  tab = open_still_game()
  for _ in 0..12 { tab.scroll_by(css("canvas"), 0, -300) }
  wait(settling_time)
  draw(tab, 500ms)
  expect shows_cart_and_lantern(tab, still_twin(tab, 3))
  expect not shows_cart_and_lantern(tab, still_twin(tab, 1))

  for _ in 0..24 { tab.scroll_by(css("canvas"), 0, 300) }
  wait(settling_time)
  expect shows_first_sign(tab, still_twin(tab, 0.4))
}

test "a pinch zooms by as much as the fingers close, and isn't a tap or a swipe" {
  set_time_limit(10m)
  (tab, canvas) = (open_still_game(), css("canvas"))
  tab.finger_down(canvas, 100, 150)
  tab.finger_down(canvas, 500, 150, finger: 2)
  tab.finger_move(canvas, 200, 150)
  tab.finger_move(canvas, 400, 150, finger: 2)
  tab.finger_up()
  tab.finger_up(finger: 2)
  wait(settling_time)
  expect shows_first_sign(tab, still_twin(tab, 0.5))
    and not shows_first_sign(tab, still_twin(tab, 0.4))
  expect not has_turned_or_fanned(tab)
}

test "Musa plays on through a pinch, and leaves at a tap" {
  set_time_limit(10m)
  (tab, canvas) = (open_page(), css("canvas"))
  tab.finger_down(canvas, 100, 150)
  tab.finger_down(canvas, 500, 150, finger: 2)
  tab.finger_move(canvas, 200, 150)
  tab.finger_up()
  tab.finger_up(finger: 2)
  wait(500ms)
  expect tab.attribute("Let Musa play", "aria-pressed") == "true"

  tab.finger_down(canvas, 100, 150)
  tab.finger_up()
  wait(500ms)
  expect tab.attribute("Let Musa play", "aria-pressed") == "false"
}

// Such fingers have no distance to divide by.
test "a pinch can start and end on one spot, and be interrupted" {
  set_time_limit(10m)
  (tab, canvas) = (open_still_game(), css("canvas"))
  tab.finger_down(canvas, 300, 150)
  tab.finger_down(canvas, 300, 150, finger: 2)
  tab.finger_move(canvas, 500, 150, finger: 2)
  tab.finger_move(canvas, 310, 150, finger: 2)
  tab.finger_move(canvas, 300, 150, finger: 2)
  tab.cancel_touch()
  wait(settling_time)
  expect shows_first_sign(tab, still_twin(tab, 0.4))

  // No finger is thought to be still down, so the next one is a tap.
  tab.finger_down(canvas, 100, 150)
  tab.finger_up()
  wait(500ms)
  expect tab.count(css(".spent")) == 1
}

test "a second finger ends a drag where it is, and the first doesn't take it up again" {
  set_time_limit(10m)
  (tab, canvas) = (open_still_game(), css("canvas"))
  twin = still_twin(tab, 1)
  tail = hand_at_the_tail(twin) * window_size
  mark = hand_at(twin, twin.night.tail().place() + vec2(12, 0)) * window_size
  expect tally(tab)[4] == "500 m"
  tab.finger_down(canvas, F64(tail.x), F64(tail.y))
  tab.finger_move(canvas, F64(mark.x), F64(mark.y))
  wait(500ms)

  // The cart creeps on until it's three meters from the mark.
  tab.finger_down(canvas, 700, 150, finger: 2)
  wait(15s)
  expect tally(tab)[4] == "491 m"

  tab.finger_up(finger: 2)
  tab.finger_move(canvas, 100, 250)
  wait(5s)
  tab.finger_up()
  expect tally(tab)[4] == "491 m" and not has_turned_or_fanned(tab)
}
