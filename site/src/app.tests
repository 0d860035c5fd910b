// These open the page in a tab that has a GPU. To know where to look in the picture, a test plays
// the same game beside it.
import shading { Vec2, vec2 }
import test_tabs { BrowserTab, TestColor, css, open_blank_tab, open_tab, wait }
import ./game { Game }

with test_tabs

const window_size: Vec2 = vec2(800, 500)

// The first frame has to be drawn, since that's when the town's lamplight is worked out.
fn open_page() -> BrowserTab {
  tab = open_blank_tab()
  tab.add_gpu()
  tab.resize(800, 500)
  tab.set_frame_rate(10)
  tab.visit("/")
  draw(tab)
  tab
}

// The test's GPU is slow, so it only draws when there's something to look at.
fn draw(tab: BrowserTab) {
  tab.set_gpu_drawing(true)
  wait(200ms)
  tab.set_gpu_drawing(false)
}

fn color_at(tab: BrowserTab, twin: Game, place: Vec2) -> TestColor {
  pixel = twin.camera.uv_of(place) * window_size
  tab.color_at(css("canvas"), F64(pixel.x), F64(pixel.y))
}

test "a browser with no GPU is told so" {
  expect open_tab("/").is_visible("This page needs a browser with WebGPU.")
}

test "the streets are drawn, and are drawn again after the GPU is lost" {
  set_time_limit(5m)
  (tab, twin) = (open_page(), Game(1, 1.6))
  expect color_at(tab, twin, twin.city.start.place()).r > 10

  tab.lose_gpu(missing_for: 1s)
  wait(2s)
  draw(tab)
  expect color_at(tab, twin, twin.city.start.place()).r > 10
}
