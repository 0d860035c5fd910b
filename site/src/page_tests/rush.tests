import shading { vec2 }
import test_tabs { becomes_true, css, wait }
import ./page_helpers {
  expect_no_overlap, is_legible, open_with_a_rush_button, orders, panels_and_toasts,
}

with test_tabs

test "the Rush button can be read and pressed, hides no figure, and doesn't turn the skewers" {
  set_time_limit(80m)
  size = each(vec2(960, 600), vec2(390, 780))
  tab = open_with_a_rush_button(size: size)
  tab.click("Watch Musa, the apprentice")

  // A press that got through to the town would have a row to turn.
  expect becomes_true(20s, () => tab.count(css(".spent")) < 3)
  (button, panel) = (tab.bounding_box("Rush"), tab.bounding_box(css(".orders")))
  expect is_legible(button, size) and min(button.width, button.height) >= 24
  expect button.x + button.width <= panel.x + panel.width
  expect not tab.overflows_horizontally("Rush") and not tab.overflows_horizontally(css(".orders"))
  figures = tab.bounding_boxes(css(".orders li > :not(button)"))
  expect figures.size == 15 and not figures.any(figure => figure.overlaps(button))
  expect_no_overlap(panels_and_toasts(tab))

  spent = tab.count(css(".spent"))
  tab.point_at("Rush", button.width / 2, button.height / 2)
  tab.pointer_down()
  tab.pointer_up()
  wait(500ms)
  expect orders(tab).map(order => order.ends_with("| Rushing")) == [true, false, false]
  expect tab.count(css(".spent")) <= spent and not tab.is_visible("Rush")
  expect tab.attribute("Let Musa play", "aria-pressed") == "false"

  expect becomes_true(19s, () => orders(tab)[0].ends_with("150/150 | Filled"))
  wait(1s)
  expect tab.texts(css(".toast")).count(toast => toast.contains("Night market order filled!")) == 1

  // The keys still work, though the button that had the focus has gone.
  tab.press("h")
  wait(500ms)
  expect tab.attribute("Hold the line", "aria-pressed") == "true"
}

test "an order's key presses its Rush button or does nothing, and each night has one rush" {
  set_time_limit(80m)
  tab = open_with_a_rush_button()
  for key in ["2", "3"] { tab.press(key) }
  wait(500ms)
  expect tab.is_visible("Follow the Suya Smoke") and tab.is_visible("Rush")

  tab.press("1")
  wait(500ms)
  expect tab.is_visible("Rushing") and tab.attribute("Let Musa play", "aria-pressed") == "false"
  tab.press("h")
  wait(500ms)
  held = orders(tab)[0]
  expect held.contains("| Open, ") and not tab.is_visible("Rush")
  tab.press("1")
  wait(500ms)
  expect orders(tab)[0].split('|').list()[3] == held.split('|').list()[3]
  expect tab.attribute("Hold the line", "aria-pressed") == "true"

  tab.click("Pause and help")
  expect tab.has_text(css("dialog"), "Rush an order once a night")
  tab.click("Start over")
  wait(500ms)
  tab.click("Let Musa play")
  expect becomes_true(120s, () => tab.is_visible("Rush"))
}
