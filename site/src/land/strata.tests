// How far inside insoluble rock a place is, in meters, or a negative number if it's outside. This
// unfolds the place, and shares nothing with the way that a joint's clearance is measured.
pub fn depth_in_shale(layers: Strata, at: Vec2) -> F32 {
  flat = layers.flat_height(at)
  var deepest = layers.flat_plane(0) - flat
  for lens in layers.lenses {
    (bottom, top) = (layers.flat_plane(F32(lens.bed)), layers.flat_plane(F32(lens.bed + 1)))
    deepest =
      max(deepest, min(min(at.x - lens.from, lens.to - at.x), min(flat - bottom, top - flat)))
  }

  deepest
}

// A place on a lens's center line, part of the way along it.
pub fn in_lens(layers: Strata, lens: Lens, part: F32) -> Vec2 {
  x = lens.from + (lens.to - lens.from) * part
  vec2(x, (layers.plane_height(F32(lens.bed), x) + layers.plane_height(F32(lens.bed + 1), x)) / 2)
}

test "the lenses and the basement are insoluble, and the beds between them aren't" (seed: u16) {
  layers = Strata.new(seed)
  expect depth_in_shale(layers, vec2(100, layers.plane_height(0, 100) - 1)) > 0.8
  for lens in layers.lenses {
    expect depth_in_shale(layers, in_lens(layers, lens, 0.5)) > 0.7
    expect depth_in_shale(layers, in_lens(layers, lens, 0.5) - vec2(0, 6)) < 0
    expect depth_in_shale(layers, in_lens(layers, lens, 1.1)) < 0
  }
}
