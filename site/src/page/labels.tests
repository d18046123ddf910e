import test_tabs { BrowserTab, css, wait }
import ../looking { open_finished_cave, resize }

with test_tabs

const ground_hint = "Click the ground for a sinkhole"

fn expect_heading_clear(tab: BrowserTab) {
  if tab.count(css(".hint")) == 0 { return }
  words = tab.bounding_boxes(css("h1, header p, .key li"))
  for hint in tab.bounding_boxes(css(".hint")) { expect not words.any(box => box.overlaps(hint)) }
}

test "with the chart open, the ground's hint keeps off the caption and the key" {
  set_time_limit(15m)
  has_touch = each(true, false)
  tab = open_finished_cave(has_touch)
  tab.click("History")
  if has_touch { resize(tab, 667, 375) } else { resize(tab, 1024, 600) }
  expect_heading_clear(tab)
  resize(tab, 1280, 760)
  expect_heading_clear(tab)
  expect tab.is_visible(ground_hint)
  tab.click("History")
  wait(250ms)
  expect tab.is_visible(ground_hint)
}
