import shading { Vec2, vec2 }
import test_tabs { BoundingBox, BrowserTab, css, wait }
import ../looking {
  holds, open_finished_cave, picture_of, pixel_in, point_at, resize, scale_of, totals, touch_at,
  windows, zoom_in_on,
}
import ../playing { left_alone, top_tube }

const tube = Shape { radius: 2.0, slot_width: 0.0, slot_depth: 0.0 }
const keyhole = Shape { radius: 1.0, slot_width: 0.8, slot_depth: 2.0 }
const canyon = Shape { radius: 0.125, slot_width: 0.8, slot_depth: 2.75 }

expect walls_at(0.0, tube) == (-2.0, 2.0) and walls_at(-1.2, tube) == (-1.6, 1.6)
expect walls_at(0.0, keyhole) == (-2.0, 2.0) and walls_at(1.0, keyhole) == (-1.0, -1.0)
expect walls_at(0.0, canyon) == (-1.5, 1.5) and walls_at(0.3, canyon) == (-1.375, 1.5)

// The notebook is whole and in the window, and leaves `room` pixels of picture around the lamp.
fn expect_lamp_seen(tab: BrowserTab, x: F64, y: F64, room: F64) {
  notebook = tab.bounding_box(css(".notebook"))
  lamp = BoundingBox { x: x - room, y: y - room, width: room * 2.0, height: room * 2.0 }
  expect not (notebook.overlaps(lamp) and notebook.overlaps(picture_of(tab)))
  expect holds(tab.bounding_box(css("body")), notebook)
  expect not tab.overflows_horizontally(css(".notebook"))

  section = tab.bounding_box(css(".notebook svg"))
  lines = tab.bounding_boxes(css(".notebook :is(h2, p)"))
  expect holds(notebook, section) and section.width >= 50.0 and section.height >= 50.0
  expect lines.size >= 4
  for line in lines { expect holds(notebook, line) and line.height >= 10.0 }
}

// Touches or points at a place, with no zoom. The notebook leaves the lamp in sight, and with the
// chart open the whole slice.
pub fn expect_cave_seen(tab: BrowserTab, has_touch: Bool, place: Vec2) {
  picture = picture_of(tab)
  (x, y) = pixel_in(picture, place)
  if has_touch { touch_at(tab, place) } else { point_at(tab, place) }
  wait(250ms)
  expect picture_of(tab) == picture
  expect_lamp_seen(tab, x, y, 10.0 * scale_of(picture))
  if tab.count(css(".history")) == 0 { return }

  // This has the trees above the slice, the valley beside it, and the picture's lower left corner.
  (right, top) = pixel_in(picture, vec2(264, 120))
  slice = BoundingBox { x: 0.0, y: top, width: right, height: picture.height - top - 0.01 }
  expect not tab.bounding_box(css(".notebook")).overlaps(slice)
}

test "on a phone the notebook leaves the lamp in sight, and with the chart open the whole slice"
    with test_tabs {
  set_time_limit(15m)
  has_touch = each(true, false)
  tab = open_finished_cave(has_touch)
  expect totals(tab)[..3] == ["100,000", "1,931 m", "12,840 m³"]
  tab.click("History")
  for (width, height) in [(667, 375), (844, 390), (375, 553), (360, 640), (1024, 600)] {
    resize(tab, width, height)
    expect_cave_seen(tab, has_touch, top_tube)
    expect tab.count(css(".notebook p")) == 6
  }

  tab.click("History")
  for (width, height) in [(844, 390), (667, 375)] {
    resize(tab, width, height)
    for place in [top_tube, vec2(28.1, 12.9)] { expect_cave_seen(tab, has_touch, place) }
  }
}

// A keyhole with stalactites has the most words. This one is near the middle of the slice, so a
// zoomed view can put it anywhere.
fn wordiest_place() -> Vec2 {
  var world = left_alone(3, 100_000, fps: 12)
  world.cave.network.junctions.sorted_by(at => (at - vec2(110, 60)).length()).first_where(at => {
    [F32(-0.5), 0, 0.5].all(nudge => {
      Survey.near(at + nudge, world.cave, world.logbook) is some(survey)
        and survey.kind == :keyhole
        and survey.stalactites() is not none
    })
  }) else panic("there's no such keyhole")
}

// At the most zoom, drags a place to the corners, the sides and the upper middle of the picture,
// with the lamp on it.
fn expect_lamp_seen_zoomed(tab: BrowserTab, place: Vec2) {
  picture = picture_of(tab)
  zoom_in_on(tab, place)
  tab.pointer_down()
  for across in [0.02, 0.5, 0.98] {
    for down in [0.02, 0.3, 0.98] {
      (lamp_x, lamp_y) = (picture.width * across, picture.height * down)
      tab.point_at(css("canvas"), lamp_x, lamp_y)
      wait(250ms)
      expect tab.texts(css(".notebook h2")) == ["Keyhole"]

      // That's the radius of the largest tube.
      expect_lamp_seen(tab, lamp_x, lamp_y, 2.2 * 8.0 * scale_of(picture))
    }
  }

  tab.pointer_up()
  tab.press_in(css("canvas"), "0")
}

test "in any window and at any zoom, the notebook is whole and hides neither the lamp nor the chart"
    with test_tabs {
  set_time_limit(20m)
  has_touch = each(true, false)
  (tab, wordiest) = (open_finished_cave(has_touch), wordiest_place())
  for is_chart_open in [true, false] {
    tab.click("History")
    for (width, height) in windows {
      resize(tab, width, height)
      for place in [top_tube, wordiest] { expect_cave_seen(tab, has_touch, place) }
      if not is_chart_open { continue }
      notebook = tab.bounding_box(css(".notebook"))
      expect tab.bounding_box(css(".plot")).height >= 30.0
      for part in tab.bounding_boxes(css(".when, .plot, .bars, footer, .zoom")) {
        expect not notebook.overlaps(part)
      }
    }

    for (width, height) in [(320, 550), (390, 800), (667, 375), (844, 390), (1280, 760)] {
      resize(tab, width, height)
      expect_lamp_seen_zoomed(tab, wordiest)
    }
  }
}
