import shading { vec2 }
import test_tabs { css, wait }
import ../looking { open_on_laptop, picture_of, pixel_in, totals }

with test_tabs

test "the zoom's buttons are disabled at its limits, and Show all puts the view back" {
  set_time_limit(5m)
  tab = open_on_laptop()
  handle = tab.bounding_box(css(".handle"))
  expect tab.is_disabled("Zoom out") and tab.count(css("header.backed")) == 0
  for _ in 0..3 {
    expect tab.is_enabled("Zoom in")
    tab.click("Zoom in")
    wait(250ms)
  }

  expect tab.is_disabled("Zoom in") and tab.is_enabled("Zoom out")
  expect tab.count(css("header.backed")) == 1

  tab.click("Show all")
  wait(250ms)
  expect tab.bounding_box(css(".handle")) == handle
  expect tab.is_disabled("Zoom out") and tab.count(css("header.backed")) == 0
}

test "two quick presses of Lower the river make about one drop, and two slow ones make two" {
  set_time_limit(5m)
  (between, height) = each((250ms, F32(56)), (3s, F32(36)))
  tab = open_on_laptop()
  tab.click("Let it cut down")
  wait(50s)
  expect totals(tab)[0] == "30,000"
  tab.click("Lower the river")
  wait(between)
  tab.click("Lower the river")
  wait(5s)

  // The middle of the river's hint is 9 m below it.
  handle = tab.bounding_box(css(".handle"))
  (_, expected) = pixel_in(picture_of(tab), vec2(230, height - 9))
  expect (handle.y + handle.height / 2.0 - expected).abs() < 0.5
}
