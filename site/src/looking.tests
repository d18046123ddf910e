// Helpers for the tests that look at the page. They take places in meters, as those are drawn with
// no zoom. Which pixel that should be is worked out here, and not by the page's camera.
import shading { Vec2, vec2 }
import test_tabs { BoundingBox, BrowserTab, TestColor, css, open_blank_tab, wait }

// This place is in the middle of the picture, when there's no zoom.
pub const middle = vec2(128, 66)

const most_zoom = 8

// The GPU is drawn in software, so the window is small, there are four frames a second, and only
// those that are looked at are drawn.
pub fn open_world(has_touch: Bool = false) -> BrowserTab {
  tab = open_blank_tab()
  if has_touch { tab.add_touch_screen() }
  tab.add_gpu()
  tab.resize(544, 320)
  tab.set_frame_rate(4)
  tab.set_gpu_drawing(false)
  tab.visit("/")
  tab
}

// The first rock after one frame, in year 150, in a laptop's window. At 1×, a second is 600 years.
pub fn open_on_laptop() -> BrowserTab {
  tab = open_world()
  resize(tab, 1280, 760)
  tab
}

// The first rock, left alone to year 100,000 and paused.
pub fn open_finished_cave(has_touch: Bool) -> BrowserTab {
  tab = open_world(has_touch)
  wait(167s)
  tab.click("Pause")
  tab
}

// The smallest windows that have to work, the smallest of each style, and some common ones.
pub const windows = [
  (320, 550), (320, 800), (360, 640), (390, 800), (660, 550), (661, 550), (667, 375), (667, 520),
  (701, 375), (701, 521), (701, 761), (844, 390), (1000, 1100), (1061, 521), (1280, 760),
  (1920, 1100),
]

pub fn resize(tab: BrowserTab, width: Int, height: Int) {
  tab.resize(width, height)
  wait(250ms)
}

pub fn picture_of(tab: BrowserTab) -> BoundingBox { tab.bounding_box(css("canvas")) }

// How many pixels there are to a meter. The whole view is 272 m by 160 m.
pub fn scale_of(picture: BoundingBox) -> F64 { min(picture.width / 272.0, picture.height / 160.0) }

pub fn pixel_in(picture: BoundingBox, place: Vec2) -> (F64, F64) {
  offset = (place - middle).to_f64() * scale_of(picture)
  (picture.width / 2.0 + offset.x, picture.height / 2.0 - offset.y)
}

pub fn holds(outer: BoundingBox, inner: BoundingBox) -> Bool {
  outer.x - 0.5 <= inner.x
    and outer.y - 0.5 <= inner.y
    and inner.x + inner.width <= outer.x + outer.width + 0.5
    and inner.y + inner.height <= outer.y + outer.height + 0.5
}

pub fn open_chart() -> BrowserTab {
  tab = open_world()
  show_chart(tab)
  tab
}

// The window is made tall enough for the picture to keep its 544 by 320 pixels.
pub fn show_chart(tab: BrowserTab) {
  tab.click("History")
  tab.resize(544, 600)
  for _ in 0..3 {
    below = tab.bounding_box(css("main")).height - picture_of(tab).height
    tab.resize(544, 320 + below.round().to_int_clamped())
  }
}

// The years, the passage, the rock removed and the acid spent.
pub fn totals(tab: BrowserTab) -> List<Text> { tab.texts(css(".totals dd")) }

pub fn point_at_chart(tab: BrowserTab, place: F64) {
  tab.point_at(css(".plot"), tab.bounding_box(css(".plot")).width * place, 30.0)
}

pub fn draw(tab: BrowserTab) {
  tab.set_gpu_drawing(true)
  wait(250ms)
  tab.set_gpu_drawing(false)
}

pub fn point_at(tab: BrowserTab, place: Vec2) {
  (x, y) = pixel_in(picture_of(tab), place)
  tab.point_at(css("canvas"), x, y)
}

pub fn click_at(tab: BrowserTab, place: Vec2) {
  point_at(tab, place)
  tab.pointer_down()
  tab.pointer_up()
}

pub fn touch_at(tab: BrowserTab, place: Vec2) {
  (x, y) = pixel_in(picture_of(tab), place)
  tab.finger_down(css("canvas"), x, y)
  tab.finger_up()
}

pub fn drag(tab: BrowserTab, from: Vec2, to: Vec2) {
  point_at(tab, from)
  tab.pointer_down()
  point_at(tab, to)
  tab.pointer_up()
}

// Scrolls to the most zoom, and brings a place to the middle of the picture, with the lamp on it.
pub fn zoom_in_on(tab: BrowserTab, center: Vec2) {
  point_at(tab, middle)
  for _ in 0..12 { tab.scroll_by(css("canvas"), 0.0, -300.0) }

  // One drag that went the whole way would leave the window.
  for _ in 0..most_zoom { drag(tab, center, middle) }
}

// After `zoom_in_on`, this is what to give the other helpers for a place.
pub fn zoomed(place: Vec2, center: Vec2) -> Vec2 { middle + (place - center) * F32(most_zoom) }

pub fn color_at(tab: BrowserTab, place: Vec2) -> TestColor {
  (x, y) = pixel_in(picture_of(tab), place)
  tab.color_at(css("canvas"), x, y)
}

// The pixel within half a meter of a place that scores highest, for things that are thin or ragged.
pub fn best_near(tab: BrowserTab, place: Vec2, score: fn(TestColor) -> Int) -> Int {
  var best = Int.min_value()
  for k in 0..9 {
    best = max(best, score(color_at(tab, place + vec2(F32(k % 3 - 1), F32(k / 3 - 1)) * 0.5)))
  }

  best
}

pub fn brightness(color: TestColor) -> Int { (color.r + color.g + color.b) / 3 }

// Dry rock is warm and wet rock is cool, but only water has much more green or blue than red.
pub fn wateriness(color: TestColor) -> Int { max(color.g, color.b) - color.r }

pub fn greenness(color: TestColor) -> Int { color.g - max(color.r, color.b) }
