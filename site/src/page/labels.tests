import shading { vec2 }
import test_tabs { BrowserTab, css, wait }
import ../looking {
  drag, open_finished_cave, open_on_laptop, open_world, point_at, resize, totals, windows,
}
import ../playing { top_tube }

with test_tabs

const ground_hint = "Click the ground for a sinkhole"
const lamp_hint = "Point the lamp into a passage, and scroll to zoom"

fn expect_heading_clear(tab: BrowserTab) {
  if tab.count(css(".hint")) == 0 { return }
  words = tab.bounding_boxes(css("h1, header p, .key li"))
  for hint in tab.bounding_boxes(css(".hint")) { expect not words.any(box => box.overlaps(hint)) }
}

test "with the chart open, the ground's hint keeps off the caption and the key" {
  set_time_limit(15m)
  has_touch = each(true, false)
  tab = open_finished_cave(has_touch)
  tab.click("History")
  if has_touch { resize(tab, 667, 375) } else { resize(tab, 1024, 600) }
  expect_heading_clear(tab)
  resize(tab, 1280, 760)
  expect_heading_clear(tab)
  expect tab.is_visible(ground_hint)
  tab.click("History")
  wait(250ms)
  expect tab.is_visible(ground_hint)
}

test "in any window, and wherever the view is moved, no hint overlaps the heading" {
  set_time_limit(15m)
  tab = open_world(has_touch: each(true, false))
  wait(60s)
  tab.click("Pause")
  for _ in 0..2 {
    tab.click("History")
    for (width, height) in windows {
      resize(tab, width, height)
      expect_heading_clear(tab)
    }
  }

  // Zoomed in, each hint passes under the heading on its way out of the picture.
  resize(tab, 1280, 760)
  expect tab.count(css(".hint")) == 3
  tab.focus(css("canvas"))
  for (key, times) in [("+", 4), ("up", 8), ("down", 24), ("right", 12), ("up", 12), ("0", 1)] {
    for _ in 0..times {
      tab.press(key)
      wait(250ms)
      expect_heading_clear(tab)
    }
  }

  expect tab.count(css(".hint")) == 3
}

test "the river's hint only beckons once a level is grown, and if there's room for another" {
  set_time_limit(5m)
  (height, has_room) = each((F32(23), true), (F32(20), false))
  tab = open_on_laptop()
  drag(tab, vec2(230, 80), vec2(230, height))
  wait(40s)
  expect totals(tab)[0] == "24,000" and tab.is_visible("Drag the river down")
  expect tab.count(css(".handle.urgent")) == 0
  wait(20s)
  expect totals(tab)[0] == "36,000" and tab.is_visible("Drag the river down")
  expect tab.count(css(".handle.urgent")) == if has_room { 1 } else { 0 }
}

test "the lamp's hint comes with the second level, and goes for good once a passage is lit" {
  set_time_limit(5m)
  tab = open_on_laptop()
  wait(50s)
  expect totals(tab)[0] == "30,000" and not tab.is_visible(lamp_hint)
  wait(10s)
  expect totals(tab)[0] == "36,000" and tab.is_visible(lamp_hint)

  tab.click("Pause")
  point_at(tab, vec2(150, 10))
  wait(250ms)
  expect tab.count(css(".notebook")) == 0 and tab.is_visible(lamp_hint)
  point_at(tab, top_tube)
  wait(250ms)
  expect tab.count(css(".notebook")) == 1 and not tab.is_visible(lamp_hint)
  tab.hover("Pause")
  wait(250ms)
  expect tab.count(css(".notebook")) == 0 and not tab.is_visible(lamp_hint)
}
