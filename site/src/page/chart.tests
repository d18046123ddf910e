import shading { vec2 }
import test_tabs { BrowserTab, css, role, wait }
import ../looking {
  click_at, color_at, drag, draw, holds, middle, open_chart, open_finished_cave, open_on_laptop,
  open_world, picture_of, point_at, point_at_chart, resize, scale_of, totals, touch_at, wateriness,
  windows,
}
import ../playing { first_sinkholes, top_tube }
import ../session/requests
import ../world { World }
import ./notebook { expect_cave_seen }

with test_tabs

// How far across the chart each level is marked, from 0 to 1.
fn place_of_mark(tab: BrowserTab, name: Str) -> F64 {
  (plot, mark) = (tab.bounding_box(css(".plot")), tab.bounding_box(css(".mark", showing: name)))
  (mark.x + mark.width / 2.0 - plot.x) / plot.width
}

test "History opens and closes a chart of the river, its levels and the rock removed" {
  set_time_limit(5m)
  tab = open_world()
  wait(1s)
  expect tab.count(css(".history")) == 0
  tab.click("History")
  wait(25s)
  expect tab.texts(css(".mark")) == ["Level 1 10,650"]
  expect (place_of_mark(tab, "Level 1") - 10_650.0 / 20_000.0).abs() < 0.005
  expect tab.has_text(css(".longest"), "most at 76 to 78 m")

  // The river is at 80 m, so the line runs along the top of the band from 78 m.
  line = tab.bounding_box(css(".river"))
  band = tab.bounding_box(css(".bars [data-floor='78']"))
  expect (line.y + line.height / 2.0 - band.y).abs() < 0.5

  tab.click("History")
  expect tab.count(css(".history")) == 0
}

// The chart leaves most of the window to the picture, and most of its own width to the plot.
fn expect_chart_fits(tab: BrowserTab, width: Int, height: Int) {
  (picture, chart) = (picture_of(tab), tab.bounding_box(css(".history")))
  controls = tab.bounding_box(css(".controls"))
  expect picture.y + picture.height <= chart.y + 0.5 and picture.height > F64(height) / 2.0
  expect chart.x + chart.width <= F64(width) and controls.y + controls.height <= F64(height)
  expect tab.bounding_box(css(".plot")).width * 0.75 >= chart.width / 2.0
}

const common_windows = [(320, 640), (360, 640), (390, 800), (844, 390), (1280, 720)]

test "with the chart open, nothing covers the cave, even on a phone with the notebook out" {
  set_time_limit(5m)
  tab = open_world()
  tab.click("3×")
  wait(8s)
  tab.click("Pause")
  tab.click("History")
  for (width, height) in common_windows {
    resize(tab, width, height)
    expect_chart_fits(tab, width, height)
    expect_cave_seen(tab, has_touch: false, place: top_tube)
    expect tab.texts(css(".notebook h2")) == ["Tube"]
  }
}

fn expect_title_apart(tab: BrowserTab) {
  (title, chart) = (tab.bounding_box(css(".longest")), tab.bounding_box(css(".history")))
  expect tab.has_text(css(".longest"), "Rock removed, most at")
  expect not tab.overflows_horizontally(css(".longest"))
  expect chart.x <= title.x and title.x + title.width <= chart.x + chart.width
  expect chart.y <= title.y
  for drawing in [".plot", ".bars"] {
    expect title.y + title.height <= tab.bounding_box(css(drawing)).y + 0.01
  }

  last = tab.bounding_box(css(".when > :last-child"))
  expect last.x + last.width <= title.x or last.y + last.height <= title.y + 0.01
}

test "in year 100,000 the bars' title has its own place, and the fullest notebook covers no cave" {
  set_time_limit(15m)
  tab = open_world()
  tab.click("3×")
  wait(55750ms)
  tab.click("Pause")
  tab.click("History")
  for (width, height) in common_windows {
    resize(tab, width, height)
    expect_chart_fits(tab, width, height)
    expect_cave_seen(tab, has_touch: false, place: top_tube)
    expect tab.texts(css(".notebook h2")) == ["Tube"]
    expect tab.count(css(".date")) == 2 and tab.count(css(".dripstone")) == 1
  }

  for (width, height) in [(1280, 760), (390, 800), (844, 390), (320, 640), (701, 700), (568, 320)] {
    resize(tab, width, height)
    expect_title_apart(tab)
    press(tab, "left")
    expect tab.is_visible("Back to now")
    expect_title_apart(tab)
    press(tab, "end")
  }
}

fn readings(tab: BrowserTab) -> (List<Text>, List<Text>, Text?) {
  (totals(tab), tab.texts(css(".longest")), tab.attribute(css(".river"), "d"))
}

// In a narrow window, the top of the hint to drag the river is 9 m below it.
fn river_height(tab: BrowserTab) -> F64 {
  146.0 - tab.bounding_box(css(".handle")).y / scale_of(picture_of(tab)) + 9.0
}

fn press(tab: BrowserTab, key: Str, times: Int = 1) {
  for _ in 0..times { tab.press(key) }
  wait(250ms)
}

test "a click on the chart shows that year's cave, totals, caption, bars and notebook" {
  set_time_limit(5m)
  tab = open_chart()
  tab.click("3×")
  wait(25s)
  tab.click("Pause")
  second_river = vec2(222, 56)
  opened = "Opened in year 10,850, with the river at 80 m"
  point_at(tab, top_tube)
  draw(tab)
  expect tab.texts(css(".date")) is [first, second]
    and first == opened
    and second.starts_with("Abandoned since year 3")
  expect tab.texts(css(".level")) == ["Level 1"] and wateriness(color_at(tab, second_river)) > 60
  (present, line) = (totals(tab), tab.attribute(css(".river"), "d"))
  years = present_year(tab)?.to_float() else 0.0

  point_at_chart(tab, 20_300.0 / years)
  tab.pointer_down()
  tab.pointer_up()
  point_at(tab, vec2(100, 140))
  wait(500ms)
  draw(tab)
  expect tab.is_visible("Looking back at year 20,000")
  expect totals(tab) == ["20,000", "400 m", "1,958 m³", "1,958 m³ worth"]
  expect tab.has_text(role(:status), "opens into a round tube")
  expect tab.has_text(css(".longest"), "76 to 78 m: 976.9 m³")
  expect tab.attribute(css(".river"), "d") == line and tab.count(css(".mark")) == 2
  (plot, picked) = (tab.bounding_box(css(".plot")), tab.bounding_box(css(".picked")))
  expect (picked.x + picked.width / 2.0 - plot.x - plot.width * 20_000.0 / years).abs() < 1.0
  expect tab.texts(css(".level")).is_empty()
  expect wateriness(color_at(tab, vec2(230, 78))) > 60
    and wateriness(color_at(tab, second_river)) < 0
  expect wateriness(color_at(tab, top_tube)) > 60

  point_at(tab, top_tube)
  wait(250ms)
  expect tab.texts(css(".size")) == ["3.4 m across"] and tab.texts(css(".date")) == [opened]
  expect tab.has_text(css(".condition"), "Flooded")

  // A drag goes on past the chart's edge, and ends when the button is let go.
  point_at_chart(tab, 0.5)
  tab.pointer_down()
  point_at_chart(tab, -0.05)
  tab.pointer_up()
  point_at_chart(tab, 0.5)
  expect tab.is_visible("Looking back at year 0")

  tab.click("Back to now")
  wait(1s)
  expect totals(tab) == present and tab.count(css(".picked")) == 0
}

test "the keys step between moments, and don't move the view" {
  set_time_limit(5m)
  tab = open_chart()
  tab.click("3×")
  wait(7s)
  tab.click("Pause")
  point_at(tab, middle)
  tab.scroll_by(css("canvas"), 0.0, -300.0)
  wait(250ms)
  (present, handle) = (totals(tab), tab.bounding_box(css(".handle")))

  press(tab, "home")
  expect tab.is_visible("Looking back at year 0") and totals(tab)[..3] == ["0", "0 m", "0 m³"]
  press(tab, "right", times: 10)
  expect totals(tab)[..3] == ["10,000", "14 m", "75 m³"]
  expect tab.has_text(role(:status), "Rain is feeling its way")
  press(tab, "right")
  expect tab.is_visible("Looking back at year 10,650") and totals(tab)[0] == "10,650"
  expect tab.has_text(role(:status), "One route has broken through")
  press(tab, "right")
  expect totals(tab)[..3] == ["11,000", "140 m", "144 m³"]
  press(tab, "left")
  expect tab.is_visible("Looking back at year 10,650")
  press(tab, "end")
  expect totals(tab) == present and tab.bounding_box(css(".handle")) == handle

  // Zoomed in, the picture keeps the arrows while it has the focus.
  tab.focus(css("canvas"))
  press(tab, "left")
  expect not tab.is_visible("Back to now") and tab.bounding_box(css(".handle")) != handle
  press(tab, "home")
  expect tab.is_visible("Looking back at year 0")
  press(tab, "0")
  press(tab, "right")
  expect tab.is_visible("Looking back at year 1,000")

  tab.click("History")
  press(tab, "home")
  expect totals(tab) == present
}

fn present_year(tab: BrowserTab) -> Text? { tab.attribute(css(".plot"), "aria-valuemax") }

test "Up and Down step too, but not with Ctrl or Alt, and a speed that's chosen waits for the present" {
  set_time_limit(5m)
  tab = open_on_laptop()
  wait(20250ms)
  tab.click("Pause")
  tab.click("History")
  expect present_year(tab) == "12300"
  for (key, year) in [
    ("home", "0"), ("up", "1,000"), ("up", "2,000"), ("down", "1,000"), ("ctrl+right", "1,000"),
    ("alt+up", "1,000"),
  ] {
    press(tab, key)
    expect tab.is_visible("Looking back at year {year}") and totals(tab)[0] == year
  }

  tab.click("3×")
  wait(5s)
  expect totals(tab)[0] == "1,000" and present_year(tab) == "12300"
  tab.click("Back to now")
  wait(5s)
  expect totals(tab)[0] == "21,000" and present_year(tab) == "21300"
}

test "whatever is done in the past, the cave goes on from the middle of a drop as if nobody had looked" {
  set_time_limit(8m)
  unwatched = open_chart()
  unwatched.click("3×")
  wait(21500ms)
  expected = readings(unwatched)
  unwatched.close()

  tab = open_chart()
  tab.click("3×")
  wait(16500ms)
  line = tab.attribute(css(".river"), "d")
  expect 60.0 < river_height(tab) < 78.0

  press(tab, "left")
  for name in ["Add a sinkhole", "Lower the river", "Let it cut down"] {
    expect tab.is_disabled(name)
  }

  expect tab.count(css(".hint")) == 0
  wait(30s)
  click_at(tab, vec2(150, 110))
  click_at(tab, vec2(25, 106))
  drag(tab, vec2(230, 70), vec2(230, 10))
  wait(1s)

  // This click and this drag are only finished in the present.
  for (from, to) in [(vec2(150, 110), vec2(150, 110)), (vec2(230, 70), vec2(230, 10))] {
    tab.press("home")
    point_at(tab, from)
    tab.pointer_down()
    tab.press("end")
    point_at(tab, to)
    tab.pointer_up()
  }

  expect tab.attribute(css(".river"), "d") == line
  wait(5s)
  expect readings(tab) == expected and (river_height(tab) - 58.0).abs() < 0.5

  // The hint only has room here with the chart closed.
  tab.click("History")
  wait(250ms)
  expect tab.is_checked("Let it cut down") and tab.is_visible("Click the ground for a sinkhole")
}

test "a moment keeps its own sinkholes, and New rock returns to the present with an empty history" {
  set_time_limit(5m)
  tab = open_chart()
  tab.click("3×")
  wait(7s)
  tab.click("Pause")
  for x in first_sinkholes { click_at(tab, vec2(x, 110)) }
  wait(1s)
  draw(tab)
  cave = World.new(requests.first_seed).cave
  funnel = cave.network.junctions[cave.boundary.sinkholes[1]] + vec2(0, 2)
  expect tab.has_text(role(:status), "No water is getting in")
    and wateriness(color_at(tab, funnel)) < 0

  press(tab, "home")
  press(tab, "right")
  draw(tab)
  expect tab.has_text(role(:status), "Rain is feeling its way")
    and wateriness(color_at(tab, funnel)) > 40

  expect tab.count(css(".mark")) == 1
  tab.click("New rock")
  wait(1s)
  expect not tab.is_visible("Back to now")
    and totals(tab)[0] == "0"
    and tab.count(css(".mark")) == 0
  press(tab, "home")
  press(tab, "right")
  expect tab.is_visible("Looking back at year 0")
}

// Drags the river down by so many pixels, at five to the meter, at the end of each wait but the
// last. Then it pauses, and opens the chart.
fn open_staircase(drops: Int, drop_pixels: F64, between: Duration) -> BrowserTab {
  tab = open_world(has_touch: true)
  tab.resize(1360, 800)
  for _ in 0..drops {
    wait(between)
    tab.finger_down(css("canvas"), 1200.0, 400.0)
    tab.finger_move(css("canvas"), 1200.0, 400.0 + drop_pixels)
    tab.finger_up()
  }

  wait(between)
  tab.click("Pause")
  tab.click("History")
  tab
}

fn expect_labels_apart(tab: BrowserTab, levels: Int) {
  (words, boxes) = (tab.texts(css(".mark")), tab.bounding_boxes(css(".mark")))
  expect words.size == levels and boxes.size == levels
  chart = tab.bounding_box(css(".history"))
  others = tab.bounding_boxes(css(".heights span, .years span, .bars, .longest"))
  for k, box in boxes {
    expect holds(chart, box) and not others.any(other => other.overlaps(box))
    expect words[k] == "{k + 1}" or words[k].starts_with("Level {k + 1} ")
    expect not boxes[..k].any(other => other.overlaps(box))
  }
}

test "on a phone, the labels of seven levels can all be read" {
  set_time_limit(15m)
  tab = open_staircase(6, 55.0, 30s)
  resize(tab, 390, 800)
  expect totals(tab)[0] == "126,000"
  expect_labels_apart(tab, 7)
  resize(tab, 1280, 760)
  expect tab.texts(css(".mark small")).size == 7

  // Whatever becomes of the labels, each dot stays at its year and its height.
  years = tab.texts(css(".mark small"))
    .map(year => year.replace(",", "").to_float() else panic("not a year"))
  resize(tab, 390, 800)
  plot = tab.bounding_box(css(".plot"))
  for k, dot in tab.bounding_boxes(css(".dot")) {
    expect (dot.x + 4.0 - plot.x - plot.width * years[k] / 126_000.0).abs() < 1.0
    expect (dot.y + 4.0 - plot.y - plot.height * (32.0 + 11.0 * F64(k)) / 124.0).abs() < 1.0
  }
}

test "in any window, with the notebook out or not, the labels of nine levels can all be read" {
  set_time_limit(20m)
  tab = open_staircase(8, 41.0, 45s)
  for (width, height) in windows {
    resize(tab, width, height)
    for (place, notebooks) in [(top_tube, 1), (vec2(100, 140), 0)] {
      touch_at(tab, place)
      wait(250ms)
      expect tab.count(css(".notebook")) == notebooks
      expect_labels_apart(tab, 9)
    }
  }
}

test "a cave that's left alone has its four names and years in full on a phone" {
  set_time_limit(15m)
  tab = open_finished_cave(has_touch: true)
  tab.click("History")
  resize(tab, 390, 800)
  expect_labels_apart(tab, 4)
  expect tab.texts(css(".mark"))
    == ["Level 1 10,650", "Level 2 33,400", "Level 3 56,200", "Level 4 79,750"]
}
