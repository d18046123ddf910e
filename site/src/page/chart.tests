import test_tabs { BrowserTab, css, wait }
import ../looking { open_world }

with test_tabs

// How far across the chart each level is marked, from 0 to 1.
fn place_of_mark(tab: BrowserTab, name: Str) -> F64 {
  (plot, mark) = (tab.bounding_box(css(".plot")), tab.bounding_box(css(".mark", showing: name)))
  (mark.x + mark.width / 2.0 - plot.x) / plot.width
}

test "History opens and closes a chart of the river, its levels and the rock removed" {
  set_time_limit(5m)
  tab = open_world()
  wait(1s)
  expect tab.count(css(".history")) == 0
  tab.click("History")
  wait(25s)
  expect tab.texts(css(".mark")) == ["Level 1 10,650"]
  expect (place_of_mark(tab, "Level 1") - 10_650.0 / 20_000.0).abs() < 0.005
  expect tab.has_text(css(".longest"), "most at 76 to 78 m")

  // The river is at 80 m, so the line runs along the top of the band from 78 m.
  line = tab.bounding_box(css(".river"))
  band = tab.bounding_box(css(".bars [data-floor='78']"))
  expect (line.y + line.height / 2.0 - band.y).abs() < 0.5

  tab.click("History")
  expect tab.count(css(".history")) == 0
}

test "with the chart open, nothing covers the cave, even on a phone with the notebook out" {
  set_time_limit(5m)
  tab = open_world()
  tab.click("3×")
  wait(8s)
  tab.click("Pause")
  tab.click("History")
  for (width, height) in [(320, 640), (360, 640), (390, 800), (844, 390), (1280, 720)] {
    tab.resize(width, height)
    wait(250ms)
    (picture, chart) = (tab.bounding_box(css("canvas")), tab.bounding_box(css(".history")))
    controls = tab.bounding_box(css(".controls"))
    expect picture.y + picture.height <= chart.y + 0.5 and picture.height > F64(height) / 2.0
    expect chart.x + chart.width <= F64(width) and controls.y + controls.height <= F64(height)
    expect tab.bounding_box(css(".plot")).width * 0.75 >= chart.width / 2.0

    // The slice is 272 m by 160 m, and its middle is 128 m from the left and 66 m high.
    scale = min(picture.width / 272.0, picture.height / 160.0)
    (middle_x, middle_y) = (picture.width / 2.0, picture.height / 2.0)
    tab.point_at(css("canvas"), middle_x + 44.0 * scale, middle_y - 9.4 * scale)
    wait(250ms)
    expect tab.texts(css(".notebook h2")) == ["Tube"]
    notebook = tab.bounding_box(css(".notebook"))
    is_in_sky = notebook.y + notebook.height < middle_y - 40.0 * scale
    expect is_in_sky or notebook.x > middle_x + 76.0 * scale
  }
}
