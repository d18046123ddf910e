// Which part of the world a window shows.
import shading { Camera2d, Vec2, vec2 }
import extra/gestures { Motion }
import extra/zoomable/zoom { Extent, Zoom }

pub const most_zoom = 8.0

// The whole slice, with some sky above it and some basement below. The world's y runs up and the
// window's runs down, so a view's height is negative.
const whole_slice = Camera2d { top_left: vec2(-8, 146), size: vec2(272, -160) }

// This is beyond the levels' names, and above any rock's ground.
const far_corner = vec2(272, 120)

// `window` is in CSS pixels.
pub data Camera { window: Vec2 = vec2(272, 160), zoom: Zoom = Zoom.new() }

// The window and the slice in pixels, across and then down, when the slice just fits.
fn Camera.extents(self) -> (Extent, Extent) {
  size = whole_slice.size.abs()
  fitted = size * min(@window.x / size.x, @window.y / size.y)
  (Extent.new(F64(@window.x), F64(fitted.x)), Extent.new(F64(@window.y), F64(fitted.y)))
}

pub fn Camera.place_at(self, pixel: Vec2) -> Vec2 {
  (across, down) = @extents()
  x = zoom.point_at(F64(pixel.x), @zoom.x, @zoom.scale, across)
  y = zoom.point_at(F64(pixel.y), @zoom.y, @zoom.scale, down)
  whole_slice.top_left + vec2(F32(x), F32(y)) * whole_slice.size
}

pub fn Camera.view(self) -> Camera2d {
  top_left = @place_at(Vec2.zero())
  Camera2d { top_left, size: @place_at(@window) - top_left }
}

pub fn Camera.pixel_of(self, place: Vec2) -> Vec2 {
  view = @view()
  (place - view.top_left) / view.size * @window
}

// With no zoom, how many pixels there are to the right of the slice, and above it.
pub fn Camera.margins(self) -> Vec2 {
  corner = Camera { window: @window }.pixel_of(far_corner)
  vec2(@window.x - corner.x, corner.y)
}

pub fn Camera.follow(edit self, motion: Motion) {
  (across, down) = @extents()
  @zoom.follow(motion, across, down, most_zoom)
}
