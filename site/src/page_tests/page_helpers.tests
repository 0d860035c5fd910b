// What the page's tests share. They open it in a tab that has a GPU. To know where to look in the
// picture, a test plays the same game beside it, which is its twin.
import shading { Vec2, vec2 }
import test_tabs { BoundingBox, BrowserTab, TestColor, becomes_true, css, open_blank_tab, wait }
import ../game { Game }
import ../game_helpers { apply_all, game_on, hold_tap_and_fan, run_ticks }
import ../picture/stage { Stage }

pub const window_size: Vec2 = vec2(800, 500)

// The camera has stopped gliding after this long.
pub const settling_time = 5s

// ## Opening the page

fn tab_with_a_gpu(size: Vec2) -> BrowserTab {
  tab = open_blank_tab()
  tab.add_gpu()
  resize(tab, size)
  tab.set_frame_rate(10)
  tab
}

// The first frame has to be drawn, since that's when the town's lamplight is worked out.
pub fn open_page() -> BrowserTab {
  tab = tab_with_a_gpu(window_size)
  tab.set_gpu_drawing(true)
  tab.visit("/")
  draw(tab)
  tab
}

// This saves time in a test that never looks at the picture.
pub fn open_undrawn_page(address: Str, size: Vec2 = window_size) -> BrowserTab {
  tab = tab_with_a_gpu(size)
  tab.set_gpu_drawing(false)
  tab.visit(address)
  wait(200ms)
  tab.set_frame_rate(4)
  tab
}

// Nothing moves in this game until the test moves it.
pub fn open_still_game() -> BrowserTab {
  tab = open_page()
  tab.set_frame_rate(4)
  tab.click("Light the coals")
  wait(settling_time)
  tab
}

// Musa has been playing city 10, whose first order has the longest name and the longest due time.
// Some 300 are in line, and enough of them are from the night market.
pub fn open_with_a_rush_button(size: Vec2 = window_size) -> BrowserTab {
  tab = open_undrawn_page("/?city=10", size: size)
  expect not tab.is_visible("Rush")
  expect becomes_true(45s, () => tab.is_visible("Rush"))
  tab
}

// ## Working it

pub fn resize(tab: BrowserTab, size: Vec2) {
  tab.resize(size.x.to_int_clamped(0, 9999), size.y.to_int_clamped(0, 9999))
}

// The test's GPU is slow, so it only draws when there's something to look at.
pub fn draw(tab: BrowserTab, time: Duration = 200ms) {
  tab.set_gpu_drawing(true)
  wait(time)
  tab.set_gpu_drawing(false)
}

pub fn drag(tab: BrowserTab, from: Vec2, to: Vec2) {
  tab.point_at(css("canvas"), F64(from.x), F64(from.y))
  tab.pointer_down()
  tab.point_at(css("canvas"), F64(to.x), F64(to.y))
  wait(200ms)
  tab.pointer_up()
  wait(200ms)
}

// ## Its twin

// The twin's camera has to keep clear of the same panels.
pub fn twin_of(tab: BrowserTab, is_watching: Bool = false) -> Game {
  game_on(stage_of(tab), 1, is_watching)
}

pub fn still_twin(tab: BrowserTab, zoom: F32) -> Game {
  var twin = twin_of(tab)
  twin.apply(:zoom(zoom))
  run_ticks(edit twin, 300)
  twin
}

pub fn stage_of(tab: BrowserTab) -> Stage {
  (box, all) = (tab.bounding_box(css(".stage")), tab.bounding_box(css("canvas")))
  Stage(
    vec2(F32(box.x), F32(box.y)),
    vec2(F32(box.width), F32(box.height)),
    vec2(F32(all.width), F32(all.height)),
  )
}

pub fn hold_tap_and_fan_in_both(tab: BrowserTab, edit twin: Game) {
  for key in ["h", "t", "right"] { tab.press(key) }
  apply_all(edit twin, hold_tap_and_fan)
}

// ## Reading it

pub fn tally(tab: BrowserTab) -> List<Text> { tab.texts(css(".tally dd"))[..5] }

pub fn takings(tab: BrowserTab) -> Text { tab.texts(css(".takings dd"))[0] }

pub fn orders(tab: BrowserTab) -> List<Text> {
  tab.texts(css(".orders li > :not(button)")).chunks(5).map(parts => parts.join(" | "))
}

pub fn color_at(tab: BrowserTab, twin: Game, place: Vec2) -> TestColor {
  pixel = twin.framing.camera.uv_of(place) * window_size
  tab.color_at(css("canvas"), F64(pixel.x), F64(pixel.y))
}

pub fn is_red(color: TestColor) -> Bool { Int(color.r) > Int(color.g) + 40 }

pub fn is_green(color: TestColor) -> Bool { Int(color.g) > Int(color.r) + 10 }

// Whether it has text that's large enough to read, and is all in the window.
pub fn is_legible(box: BoundingBox, size: Vec2) -> Bool {
  box.height >= 11
    and box.width >= 6
    and box.x >= 0
    and box.y >= 0
    and box.x + box.width <= F64(size.x)
    and box.y + box.height <= F64(size.y)
}

pub fn panels_and_toasts(tab: BrowserTab) -> List<BoundingBox> {
  tab.bounding_boxes(css(".panel:not(:empty), .toast"))
}

pub fn expect_no_overlap(boxes: [BoundingBox]) {
  for k, box in boxes { expect not boxes[..k].any(other => other.overlaps(box)) }
}
