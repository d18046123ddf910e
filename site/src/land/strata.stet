// The layered rock, as formulas that both the simulation and the shaders use. Places are in meters,
// with x running toward the valley and y running up.
import shading { Vec2, mix, noise, random, sin, smoothstep, vec2 }

// Beds are counted from the bottom, and plane k is the underside of bed k. Soil lies on the last
// plane, and below the first is basement rock that no water enters.
pub const bed_count = 34
pub const bed_thickness: F32 = 3
pub const soil_thickness: F32 = 5

// A patch of one bed that's shale, which water can't dissolve.
pub data Lens { bed: i32, from: F32, to: F32 }

// `grain` shifts every pattern in the rock, so that each seed has its own.
pub data Strata { grain: F32, dip: F32, lenses: [Lens; 3] }

pub fn Strata.new(seed: u16) -> Strata {
  first = Int(seed) * 16
  Strata {
    grain: random(first) * 100,
    dip: mix(0.015, 0.045, random(first + 1)),
    lenses: [lens(first + 2, 28), lens(first + 5, 20), lens(first + 8, 12)],
  }
}

fn lens(seed: Int, lowest_bed: i32) -> Lens {
  from = mix(5, 120, random(seed))
  Lens {
    bed: lowest_bed + if random(seed + 1) < 0.5 { 0 } else { 1 },
    from,
    to: from + mix(35, 60, random(seed + 2)),
  }
}

// How far tilting and folding have lifted the rock that's now at this place.
fn Strata.lift(self, at: Vec2) -> F32 {
  (at.x - 110) * @dip
    + sin(at.x * 0.04 + at.y * 0.017 + @grain) * 3
    + sin(at.x * 0.13 - at.y * 0.04 + @grain * 2)
    + sin(at.x * 0.47 + at.y * 0.21) * 0.18
}

// The height that the rock at this place had when the beds lay flat.
pub fn Strata.flat_height(self, at: Vec2) -> F32 { at.y - @lift(at) }

pub fn Strata.flat_plane(self, plane: F32) -> F32 {
  (plane + noise(vec2(plane * 7, @grain)) * 0.5 - 0.25) * bed_thickness
}

// The lift changes so slowly with height that a few guesses settle it.
pub fn Strata.plane_height(self, plane: F32, x: F32) -> F32 {
  flat = @flat_plane(plane)
  var height = flat
  for _ in 0..4 { height = flat + @lift(vec2(x, height)) }
  height
}

// The top of the soil, which thins out toward the cliff.
pub fn Strata.ground_height(self, x: F32) -> F32 {
  soil = soil_thickness + noise(vec2(x * 0.05, @grain)) * 2
  @plane_height(bed_count, x) + soil * smoothstep(202, 186, x)
}

// Where the rock ends and the valley begins, at this height.
pub fn cliff_x(height: F32) -> F32 { 210 - height * 0.1 + sin(height * 0.11) * 1.2 }

pub fn Strata.has_shale(self, bed: Int, from: F32, to: F32) -> Bool {
  @lenses.any(lens => lens.bed == bed and lens.from <= max(from, to) and min(from, to) <= lens.to)
}
