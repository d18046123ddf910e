// Which part of the world a window shows.
import shading { Camera2d, Vec2, vec2 }

// The whole slice, with some sky above it and some basement below.
const slice_center = vec2(128, 66)
const slice_size = vec2(272, 160)

// `window` is in CSS pixels.
pub data Camera { window: Vec2 = slice_size }

pub fn Camera.pixels_per_meter(self) -> F32 {
  min(@window.x / slice_size.x, @window.y / slice_size.y)
}

// The world's y runs up and the window's runs down, so the height is negative.
pub fn Camera.view(self) -> Camera2d {
  size = vec2(@window.x, -@window.y) / @pixels_per_meter()
  Camera2d { top_left: slice_center - size / 2, size }
}

pub fn Camera.place_at(self, pixel: Vec2) -> Vec2 {
  @view().top_left + pixel / @window * @view().size
}

pub fn Camera.pixel_of(self, place: Vec2) -> Vec2 {
  (place - @view().top_left) / @view().size * @window
}
