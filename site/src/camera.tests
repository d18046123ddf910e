fn is_near(a: Vec2, b: Vec2) -> Bool { (a - b).length() < 0.01 }

test "a window of any shape shows the whole slice, without stretching it" {
  window = each(vec2(544, 320), vec2(1600, 500), vec2(390, 800))
  view = Camera { window }.view()
  expect view.size.x > 271.9 and view.size.y < -159.9
  expect (view.size.x / window.x + view.size.y / window.y).abs() < 1e-4
  expect is_near(view.top_left + view.size / 2, vec2(128, 66))
}

test "zooming keeps the place under the pointer where it is" {
  var camera = Camera { window: vec2(544, 320) }
  camera.follow(Motion { x: 216.0, y: 132.0, scale: 4.0 })
  expect is_near(camera.place_at(vec2(216, 132)), vec2(100, 80))
  expect is_near(camera.pixel_of(vec2(101, 81)), vec2(224, 124))
}
